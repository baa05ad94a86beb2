import ./samples { link, recalls, slip_by }

const old_mistake = slip_by(9)

fn at(x: lawn.Column, y: lawn.Row, take knowledge: Knowledge = :nothing) -> Performer {
  Performer { spot: Spot { x, y }, facing: :north, knowledge }
}

// Returns a line for each person, such as "copies 0 at 2".
fn outcome(take people: List<Performer>) -> List<Text> {
  Round(people, 5).actions.map(action => {
    done = action else return "waits"
    how = match done.cue.source {
      :heart => "heart"
      :habit => "habit"
      :guess => "guess"
      :model(model) => "copies {model}"
    }

    blame = if done.version.origin() is some(origin) { ", wrong from {origin.person}" } else { "" }
    "{how} at {done.cue.start}{blame}"
  })
}

test "a move passes down a line, later and later" {
  expect outcome([at(4, 2), at(4, 0, :by_heart), at(4, 1), at(4, 3)])
    == ["copies 2 at 5", "heart at 0", "copies 1 at 2", "copies 0 at 8"]
}

test "a near model is noticed before a distant one who starts at the same moment" {
  sure = recalls(:right, 8)
  expect outcome([at(4, 4), at(1, 0, sure), at(5, 3, sure)])[0] == "copies 2 at 3"
  expect outcome([at(4, 4), at(1, 0, sure)])[0] == "copies 1 at 11"
}

test "a teacher behind or beside is no help" {
  expect outcome([at(4, 2), at(4, 3, :by_heart), at(5, 2, :by_heart)])[0] == "waits"
}

test "a teacher who is hidden by someone waiting is no help" {
  looking_away = Performer { ..at(4, 1), facing: :east }
  expect outcome([at(4, 0, :by_heart), looking_away, at(4, 2)]) == ["heart at 0", "waits", "waits"]
}

test "two beginners who face each other both wait" {
  expect outcome([Performer { ..at(4, 0), facing: :south }, at(4, 1)]) == ["waits", "waits"]
}

test "a hazy memory in front holds up everyone behind" {
  expect outcome([at(4, 0, recalls(:right, 2)), at(4, 1)]) == ["guess at 10", "copies 0 at 13"]
}

test "someone with a hazy memory waits for the person in front, but not for ever" {
  behind = at(4, 1, recalls(:right, 2))
  expect outcome([behind, at(4, 0, recalls(:right, 2))]) == ["copies 1 at 13", "guess at 10"]
  expect outcome([behind, at(4, 0)]) == ["guess at 14", "waits"]
}

test "a model is trusted over a hazy memory, even a distant one" {
  expect outcome([at(0, 0, :by_heart), at(8, 4, recalls(old_mistake, 7))])[1] == "copies 0 at 15"
}

test "a sure learner needs no model, but one who is nearly sure does" {
  expect outcome([at(4, 0, :by_heart), at(4, 1, recalls(:right, 8))])[1] == "habit at 0"
  expect outcome([at(4, 0, :by_heart), at(4, 1, recalls(:right, 7))])[1] == "copies 0 at 2"
}

test "two who give up hope at the same moment both guess" {
  hazy = recalls(:right, 2)
  expect outcome([Performer { ..at(4, 0, hazy), patience: 14 }, at(4, 1, hazy)])
    == ["guess at 14", "guess at 14"]
  expect outcome([Performer { ..at(4, 0, hazy), patience: 13 }, at(4, 1, hazy)])
    == ["guess at 13", "copies 0 at 16"]
}

test "a sure learner leads on the count" {
  expect outcome([at(4, 0, recalls(:right, 8)), at(4, 1)]) == ["habit at 0", "copies 0 at 3"]
}

test "a slip is passed on under its maker's name" {
  unlucky = Performer { ..at(4, 0, recalls(:right, 2)), luck: 0 }
  round = Round([unlucky, at(4, 1), at(4, 2)], 5)
  expect round.actions[2]?.version
    == :wrong(Mistake { origin: link(0, 5), copiers: [link(1, 5), link(2, 5)] })
}

test "a distant teacher can be misread, but a close one can't" {
  expect outcome([at(4, 0, :by_heart), Performer { ..at(4, 3), luck: 0 }])[1]
    == "copies 0 at 3, wrong from 1"
  expect outcome([at(4, 0, :by_heart), Performer { ..at(4, 2), luck: 0 }])[1] == "copies 0 at 2"
}

test "a more distant model is more often misread" {
  expect outcome([at(4, 0, :by_heart), Performer { ..at(4, 3), luck: 5 }])[1] == "copies 0 at 3"
  expect outcome([at(4, 0, :by_heart), Performer { ..at(4, 4), luck: 5 }])[1]
    == "copies 0 at 4, wrong from 1"
}

test "a wrong habit gives way only to a close teacher in view" {
  stubborn = at(4, 3, recalls(old_mistake, 10))
  expect outcome([stubborn, at(4, 0, :by_heart)])[0] == "habit at 0, wrong from 9"
  expect outcome([stubborn, at(4, 4, :by_heart)])[0] == "habit at 0, wrong from 9"
  expect outcome([stubborn, at(3, 1, :by_heart), at(5, 2, recalls(old_mistake, 10))])[0]
    == "copies 1 at 2"
}

test "a sure memory is never forgotten, but one that's nearly sure can be" {
  expect outcome([Performer { ..at(4, 0, recalls(:right, 8)), luck: 0 }]) == ["habit at 0"]
  expect outcome([Performer { ..at(4, 0, recalls(:right, 7)), luck: 0 }])
    == ["guess at 10, wrong from 0"]
}

test "a teacher is close as far as a knight's move, and no farther" {
  stubborn = Performer { ..at(4, 3, recalls(old_mistake, 10)), luck: 0 }
  expect outcome([stubborn, at(5, 1, :by_heart)])[0] == "copies 1 at 2"
  expect outcome([stubborn, at(6, 1, :by_heart)])[0] == "habit at 0, wrong from 9"
}

expect outcome([]).is_empty()

test "nobody could have followed someone sooner" (people: List<Performer>) {
  round = Round(copy people.first_items(15), 1)
  for who, action in round.actions {
    done = action else continue
    for other, other_action in round.actions {
      example = other_action else continue
      if not sees(round.people, who, other) { continue }
      noticed = example.cue.start + reaction_time(people[who], people[other])
      if done.cue.source is :model(_) and people[who].knowledge is :nothing {
        expect done.cue.start <= noticed
      }

      if done.cue.source is :guess { expect done.cue.start <= example.cue.start }
    }
  }
}

test "with the best luck, nobody misreads the farthest model or forgets the faintest memory" {
  expect outcome([at(0, 0, recalls(:right, 1)), Performer { ..at(8, 4), luck: best_luck }])
    == ["guess at 10", "copies 0 at 39"]
}
