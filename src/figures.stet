// How someone looks at a moment of a move, and whom they're looking at.
import ./group { Person }
import ./lawn { Facing }
import ./palette
import ./playback { Phase }
import ./round { Round }
import ./routine { Move, Step }
import ./scene { Figure, Posture, SightLine }

const easing: Posture = ["  o  ", " -#- ", " | | "]

table posture(move: Move) -> Posture {
  :step(_)         => ["  o  ", " <#> ", ` / \ `]
  :turn(_)         => ["  o  ", " ╭#╯ ", "  X  "]
  :pause(:sun)     => [` \o/ `, "  #  ", ` / \ `]
  :pause(:buckets) => ["  o  ", "┬─#─┬", " < > "]
  :pause(:moon)    => [" (o) ", "  #  ", "  |> "]
  :pause(:dough)   => ["  o  ", " (#) ", " < > "]
  :pause(:ferry)   => [` \o  `, `  #\ `, " /|  "]
  :pause(:tea)     => ["  o/ ", " /#  ", `  |\ `]
}

fn heading(step: Step, facing: Facing) -> Facing {
  match step {
    :forward => facing
    :back => facing.opposite()
    :left => facing.left()
    :right => facing.right()
  }
}

// Shows `person` `tick` ticks into a round, in which the routine calls for `move`.
pub fn during(round: Round, move: Move, person: Person, tick: Size) -> Figure {
  claim shows(result, round, person, tick)

  performer = round.people[person]
  at_rest = Figure {
    person,
    spot: performer.spot,
    facing: performer.facing,
    color: palette.hesitation(tick).color,
  }

  action = round.actions[person] else {
    if tick < playback.waiting_shows_at { return at_rest }
    return Figure { ..at_rest, color: palette.hesitation(none).color, is_waiting: true }
  }

  phase = playback.phase(round, person, tick)
  if phase is :still { return at_rest }

  started = Figure {
    ..at_rest,
    color: palette.hesitation(action.cue.start).color,
    is_mistaken: not action.version.is_right(),
  }

  making(started, move.as_done(action.version), phase)
}

// Shows `person` holding whatever they do in a round. Even in a turn, their head shows whom they
// could see as it began.
pub fn still(round: Round, move: Move, person: Person) -> Figure {
  claim shows_still(result, round, person)

  (performer, action) = (round.people[person], round.actions[person])
  figure = Figure {
    person,
    spot: performer.spot,
    facing: performer.facing,
    color: palette.hesitation(action?.cue.start).color,
    is_waiting: action is none,
    is_mistaken: action?.version is some(:wrong(_)),
  }

  done = action else return figure
  Figure { ..making(figure, move.as_done(done.version), :holding), facing: performer.facing }
}

pub spec fn shows_still(figure: Figure, round: Round, person: Int) -> Bool {
  figure.person == person
    and figure.spot == round.people[person].spot
    and figure.facing == round.people[person].facing
    and figure.is_waiting == (round.actions[person] is none)
    and figure.is_mistaken == (round.actions[person] is some(done) and done.version is :wrong(_))
}

// A figure stays just as it was until its owner starts, and is then seen to move until the round is
// over. Only someone who never starts is marked as waiting.
pub spec fn shows(figure: Figure, round: Round, person: Int, tick: Int) -> Bool {
  performer = round.people[person]
  figure.person == person
    and figure.spot == performer.spot
    and figure.is_waiting == (round.actions[person] is none and tick >= playback.waiting_shows_at)
    and if round.actions[person] is some(done) and done.cue.start <= tick {
      is_moving(figure) == (not playback.is_over(round, tick))
        and figure.is_mistaken == (done.version is :wrong(_))
    } else {
      not is_moving(figure) and figure.facing == performer.facing and not figure.is_mistaken
    }
}

pub spec fn is_moving(figure: Figure) -> Bool {
  figure.posture != scene.standing or figure.shift != (0, 0)
}

pub fn making(take figure: Figure, move: Move, phase: Phase) -> Figure {
  claim is_moving(result) == (phase is :easing_in | :holding | :easing_out)

  (stance, reach) = match phase {
    :still | :finished => (scene.standing, 0)
    :easing_in | :easing_out => (easing, 1)
    :holding => (posture(move), 2)
  }

  var shift = (0, 0)
  if move is :step(step) {
    toward = heading(step, figure.facing)
    shift = (toward.dx * reach, toward.dy * reach / 2)
  }

  facing = if phase is :still | :easing_in {
    figure.facing
  } else {
    move.facing_after(figure.facing)
  }

  Figure { ..figure, posture: stance, shift, facing }
}

// A line for each learner who copies. It sets out from the model when they start, and arrives when
// the learner does. It fades once they've turned, since the model may no longer be in front of
// them.
pub fn sight_lines(round: Round, tick: Size, is_turn: Bool = false) -> List<SightLine> {
  claim shows_copying(result, round, tick)

  var lines = List<SightLine>()
  for person, action in round.actions {
    // Lines are only added, so everyone who has been given one still has it.
    invariant every learner in 0..person {
      if has_seen_model_move(round, learner, tick) {
        any line in lines { is_line_to(line, round, learner, tick) }
      }
    }

    done = action else continue
    :model(model) = done.cue.source else continue
    example = round.actions[model] else panic("a model always moves")
    if tick <= example.cue.start { continue }

    has_turned = is_turn and playback.phase(round, person, tick) is not :still | :easing_in
    lines.push(SightLine {
      from: round.people[model].spot,
      to: round.people[person].spot,
      color: if has_turned {
        palette.faded
      } else if example.version.is_right() {
        palette.hesitation(min(tick, done.cue.start)).color
      } else {
        palette.mistake
      },
      fraction: min(F64(tick - example.cue.start) / F64(done.cue.start - example.cue.start), 1.0),
    })
  }

  lines
}

// No round lasts this long, so by then every line has arrived.
const after_any_round = Size.largest()

// For a still picture, which has all of a round's lines, each drawn whole.
pub fn whole_sight_lines(round: Round) -> List<SightLine> { sight_lines(round, after_any_round) }

// Its tick is written out, so that an earlier one in the code fails a proof.
pub spec fn shows_all_copying(lines: [SightLine], round: Round) -> Bool {
  shows_copying(lines, round, Size.largest())
}

// There's a line to each learner whose model has started, and no other.
pub spec fn shows_copying(lines: [SightLine], round: Round, tick: Int) -> Bool {
  (every line in lines {
    any learner in 0..round.people.size { is_line_to(line, round, learner, tick) }
  })
    and every learner in 0..round.people.size {
      if has_seen_model_move(round, learner, tick) {
        any line in lines { is_line_to(line, round, learner, tick) }
      }
    }
}

spec fn has_seen_model_move(round: Round, learner: Int, tick: Int) -> Bool {
  round.actions[learner] is some(done)
    and done.cue.source is :model(model)
    and round.actions[model] is some(example)
    and example.cue.start < tick
}

spec fn is_line_to(line: SightLine, round: Round, learner: Int, tick: Int) -> Bool {
  has_seen_model_move(round, learner, tick)
    and round.actions[learner] is some(done)
    and done.cue.source is :model(model)
    and line.from == round.people[model].spot
    and line.to == round.people[learner].spot
}
