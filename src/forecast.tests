import ./lawn { Spot }
import ./memory { Link, Memory, Mistake, Version }
import ./round { Knowledge, Performer }

fn park_after(seed: Int, mornings: Size) -> Park {
  var park = Park(seed)
  for _ in 0..mornings { _ = park.practice() }
  park
}

// The outcome for a learner who faces the pond, with a teacher this many paces ahead.
fn outcome_of(take knowledge: Knowledge, paces: Int) -> Outcome {
  teacher = Performer { spot: Spot { x: 4, y: 3 - paces }, facing: :north, knowledge: :by_heart }
  learner = Performer { spot: Spot { x: 4, y: 3 }, facing: :north, knowledge }
  outcome(Round([teacher, learner], 2), 1)
}

// With the teacher behind them, far in front, and close in front.
fn outcomes_of(knowledge: Knowledge) -> List<Outcome> {
  [-1, 3, 1].map(paces => outcome_of(knowledge, paces))
}

fn recalling(take version: Version, strength: memory.Strength) -> List<Outcome> {
  outcomes_of(:remembered(Memory { version, strength }))
}

test "a move is known only by someone who is sure of the right version" {
  slip: Version = :wrong(Mistake { origin: Link { person: 1, morning: 1, facing: :north } })
  expect outcomes_of(:nothing) == [:waiting, :helped, :helped]
  expect recalling(:right, 7) == [:helped, :helped, :helped]
  expect recalling(:right, 8) == [:known, :known, :known]
  expect recalling(slip, 7) == [:wrong, :helped, :helped]
  expect recalling(slip, 8) == [:wrong, :wrong, :helped]
}

test "the totals cover the learners' 156 moves, and the known ones are those already learned" {
  park = park_after(each(1..=5), each(0, 4, 12))
  sums = totals(park.forecast())
  expect sums.helped + sums.waiting + sums.wrong + sums.known == 156
  expect sums.known == park.progress().right
}

test "park 9 is stuck from its fourth move after eight mornings" {
  morning = park_after(9, 8).forecast()
  expect totals(morning) == Totals { helped: 2, waiting: 46, wrong: 12, known: 96 }
  expect first_trouble(morning) == 3
}
