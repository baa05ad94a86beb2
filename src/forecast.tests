import random
import ./lawn { Facing }
import ./round { Knowledge, Performer }
import ./samples { park_after, recalls, slip_by }

// The outcome for a learner who faces the pond, with a teacher this many paces ahead.
fn outcome_of(take knowledge: Knowledge, paces: Int) -> Outcome {
  teacher = Performer { spot: Spot { x: 4, y: 3 - paces }, facing: :north, knowledge: :by_heart }
  learner = Performer { spot: Spot { x: 4, y: 3 }, facing: :north, knowledge }
  outcome(Round([teacher, learner], 2), 1)
}

// With the teacher behind them, far in front, and close in front.
fn outcomes_of(knowledge: Knowledge) -> List<Outcome> {
  [-1, 3, 1].map(paces => outcome_of(knowledge, paces))
}

test "a move is known only by someone who is sure of the right version" {
  expect outcomes_of(:nothing) == [:waiting, :helped, :helped]
  expect outcomes_of(recalls(:right, 7)) == [:helped, :helped, :helped]
  expect outcomes_of(recalls(:right, 8)) == [:known, :known, :known]
  expect outcomes_of(recalls(slip_by(1), 7)) == [:wrong, :helped, :helped]
  expect outcomes_of(recalls(slip_by(1), 8)) == [:wrong, :wrong, :helped]
}

test "the totals cover the learners' 156 moves, and the known ones are those already learned" {
  park = park_after(each(1..=5), each(0, 4, 12))
  sums = totals(park.forecast())
  expect sums.helped + sums.waiting + sums.wrong + sums.known == 156
  expect sums.known == park.progress().right
}

test "park 9 is stuck from its fourth move after eight mornings" {
  morning = park_after(9, 8).forecast()
  expect totals(morning) == Totals { helped: 2, waiting: 46, wrong: 12, known: 96 }
  expect first_trouble(morning) == 3
}

// Columns and rows count from 1 here, as they do for the viewer.
fn spot_at(column: Int, row: Int) -> Spot { Spot { x: column - 1, y: row - 1 } }

// How many moves would be helped, and how many wrong, with Mei on this spot.
fn with_mei_at(park: Park, column: Int, row: Int) -> (Int, Int) {
  sums = Placing(park, 0, spot_at(column, row)).totals
  (sums.helped, sums.wrong)
}

test "of two spots that help as much, the best has fewer wrong moves" {
  park = park_after(15, 6)
  expect with_mei_at(park, 1, 3) == (24, 19) and with_mei_at(park, 9, 4) == (24, 18)
  expect best_placing(park, 0).spot == spot_at(9, 4)
}

test "a teacher whose spot helps the most stays, even if another has fewer wrong moves" {
  var park = park_after(15, 6)
  park.place_teacher(0, spot_at(1, 3))
  expect best_placing(park, 0).spot == spot_at(1, 3)
}

test "of spots that tie on both counts, the best is nearest the pond" {
  park = park_after(5, 0)
  for (column, row) in [(9, 4), (4, 5), (6, 5)] {
    expect with_mei_at(park, column, row) == (130, 0)
  }

  expect best_placing(park, 0).spot == spot_at(9, 4)
}

// Ranks the spots by the most helped moves, then the teacher's own, the fewest wrong moves, the row
// nearest the pond and the column nearest the pines.
fn plain_best_spot(park: Park, teacher: Teacher) -> Spot {
  own = park.formation.spots[teacher]
  var ranked = List<(Int, Bool, Int, Int, Int)>()
  for x in 0..9 {
    for y in 0..5 {
      spot = Spot { x, y }
      if spot != own and park.formation.spots.has(spot) { continue }
      var moved = copy park
      moved.place_teacher(teacher, spot)
      sums = totals(moved.forecast())
      ranked.push((-sums.helped, spot != own, sums.wrong, y, x))
    }
  }

  (_, _, _, y, x) = ranked.sorted()[0]
  Spot { x, y }
}

test "the best spot is the one that a plain ranking puts first" {
  set_time_limit(120s)
  var park = park_after(each(1..=3), each(0, 8)), rng = random.new(3)
  for teacher in 0..group.teacher_count {
    park.move_teacher(teacher, Facing.all[rng.below(4)])
    best = best_placing(park, teacher)
    expect best.spot == plain_best_spot(park, teacher)
    park.place_teacher(teacher, best.spot)
    expect best.totals == totals(park.forecast()) and best_placing(park, teacher) == best
  }
}
