import ./lawn { Spot }
import ./park { Park }
import ./playback { Playback }
import ./round { Performer }
import ./routine { Pose }
import ./samples { recalls }

fn facing_east() -> Figure {
  Figure { person: 0, spot: Spot { x: 1, y: 1 }, facing: :east, color: palette.ink }
}

test "a step is taken from the way that someone faces, and comes back" {
  expect making(facing_east(), :step(:forward), :holding).shift == (2, 0)
  expect making(facing_east(), :step(:left), :holding).shift == (0, -1)
  expect making(facing_east(), :step(:left), :finished) == facing_east()
}

// How someone who faces the sunrise holds the move that has this title.
fn holding(title: Str) -> Figure {
  moves = Step.all.map(step => Move.step(step))
    + Pose.all.map(pose => Move.pause(pose))
    + Facing.all.map(facing => Move.turn(facing))
  move = moves.first_where(move => move.title() == title) else panic("no move is called {title}")
  making(facing_east(), move, :holding)
}

test "each title names the move that's drawn" {
  expect holding("Wade Forward").shift == (2, 0) and holding("Ebb Backward").shift == (-2, 0)
  expect holding("Drift Left").shift == (0, -1) and holding("Drift Right").shift == (0, 1)
  expect holding("Lift the Sun").posture[0] == ` \o/ `
  expect holding("Carry Two Buckets").posture[1] == "┬─#─┬"
  expect holding("Hold the Moon").posture[0] == " (o) "
  expect holding("Knead the Cloud").posture[1] == " (#) "
  expect holding("Hail the Ferry").posture[0] == ` \o  `
  expect holding("Pour the Tea").posture[0] == "  o/ "
  expect ["pond", "sunrise", "gate", "pines"].map(
    landmark => holding("Turn to the {landmark}").facing
  ) == [Facing.north, :east, :south, :west]
}

test "a mistake can be told from the move, even without legs" {
  move = each(
    Step.all.map(step => Move.step(step))
      + Pose.all.map(pose => Move.pause(pose))
      + [Move.turn(:north)]
  )
  right = making(facing_east(), move, :holding)
  wrong = making(facing_east(), move.mistaken(), :holding)
  expect right.posture[..2] != wrong.posture[..2]
    or right.shift != wrong.shift
    or right.facing != wrong.facing
}

test "a figure stands still until its start, and ends facing as the next move begins" {
  var park = Park(each(1..=3))
  morning = park.practice()
  for count, round in morning[..routine.length - 1] {
    for person, action in round.actions {
      for tick in 0..100 {
        figure = during(round, park.routine[count], person, tick)
        if action is some(done) and tick >= done.cue.start {
          if tick == done.cue.start { expect figure.posture == easing }
          expect figure.is_mistaken == (done.version is :wrong(_))
        } else {
          expect figure.posture == scene.standing and figure.shift == (0, 0)
          expect figure.facing == round.people[person].facing
        }

        if tick == 99 {
          expect figure.facing == morning[count + 1].people[person].facing
          expect figure.is_waiting == (action is none)
        }
      }
    }
  }
}

test "everyone holds the move that they made, in the color of how late they were" {
  var park = Park(each(1..=3))
  var playback = Playback(park.practice()), mistakes = 0
  playback.pause_or_resume()
  for count, move in park.routine {
    playback.jump(count - playback.count)
    for person, performer in playback.round().people {
      done = playback.round().actions[person] else continue
      is_mistaken = done.version is :wrong(_)
      color = palette.hesitation(done.cue.start).color
      upright = Figure {
        person,
        spot: performer.spot,
        facing: performer.facing,
        color,
        is_mistaken,
      }

      expect during(playback.round(), move, person, playback.tick)
        == making(upright, if is_mistaken { move.mistaken() } else { move }, :holding)
      if is_mistaken { mistakes += 1 }
    }
  }

  expect mistakes > 0
}

test "a sight line grows from the model to the learner, and fades after a turn" {
  (front, behind) = (Spot { x: 4, y: 0 }, Spot { x: 4, y: 1 })
  pair = Round(
    [
      Performer { spot: front, facing: :north, knowledge: :by_heart },
      Performer { spot: behind, facing: :north, knowledge: :nothing },
    ],
    1,
  )

  expect sight_lines(pair, 0).is_empty()
  expect sight_lines(pair, 1).map(line => (line.from, line.to, line.fraction))
    == [(front, behind, 0.5)]
  expect sight_lines(pair, 9).map(line => line.fraction) == [1.0]
  expect sight_lines(pair, 4, is_turn: true)[0].color != palette.faded
  expect sight_lines(pair, 5, is_turn: true)[0].color == palette.faded
}

test "a sight line has the color of a mistake just when its model makes one" {
  hazy = recalls(:right, 1)
  luck = each(0, 99)
  pair = Round(
    [
      Performer { spot: Spot { x: 4, y: 0 }, facing: :north, knowledge: hazy, luck },
      Performer { spot: Spot { x: 4, y: 1 }, facing: :north, knowledge: :nothing },
    ],
    1,
  )

  expect sight_lines(pair, 20)[0].color
    == if luck == 0 { palette.mistake } else { palette.Hesitation.unsure.color }
}
