// Why a forecast comes true. Nothing here is built. Two rounds that begin alike and have no new
// slip go alike, and until someone slips in a turn, each move of the morning begins as it was
// forecast.
import ./park { Morning, Park, is_forecast, is_next_morning }
import ./round { Round, gives_up_at, has_no_new_slip, is_in_view, trusts_habit }
import ./routine { Count, Move, Routine }

// Each move goes exactly as expected, unless someone makes a new slip in it or in an earlier turn.
pub spec fn goes_as_forecast(moves: Routine, real: Morning, expected: Morning) -> Bool {
  every count in 0..routine.length {
    if has_no_slip_in_a_turn(moves, real, count) {
      face_alike(real[count], expected[count])
        and if has_no_new_slip(real[count]) { real[count].actions == expected[count].actions }
    }
  }
}

spec fn has_no_slip_in_a_turn(moves: [Move], rounds: [Round], moves_done: Int) -> Bool {
  every count in 0..moves_done {
    moves[count] is not :turn(_) or has_no_new_slip(rounds[count])
  }
}

spec fn face_alike(a: Round, b: Round) -> Bool {
  a.people.size == b.people.size
    and every person in 0..a.people.size { a.people[person].facing == b.people[person].facing }
}

pub proof fn forecasts_come_true(park: Park, real: Morning, expected: Morning) {
  require is_next_morning(park, real), is_forecast(park, expected)
  claim goes_as_forecast(park.routine, real, expected)

  prove every count in 0..routine.length {
    if has_no_slip_in_a_turn(park.routine, real, count) {
      face_alike(real[count], expected[count])
        and if has_no_new_slip(real[count]) { real[count].actions == expected[count].actions }
    }
  } by {
    move_comes_true(park, real, expected, count)
  }
}

// It goes back a move at a time, since only a turn changes how anyone begins the next.
proof fn move_comes_true(park: Park, real: Morning, expected: Morning, count: Count) {
  require is_next_morning(park, real), is_forecast(park, expected)
  require has_no_slip_in_a_turn(park.routine, real, count)
  claim face_alike(real[count], expected[count])
  claim if has_no_new_slip(real[count]) { real[count].actions == expected[count].actions }
  decreases count

  if count > 0 { move_comes_true(park, real, expected, count - 1) }
  if has_no_new_slip(real[count]) { only_slips_are_left_to_luck(real[count], expected[count]) }
}

pub spec fn differ_only_in_luck(a: Round, b: Round) -> Bool {
  a.morning == b.morning and a.people.size == b.people.size and every who in 0..a.people.size {
    a.people[who].spot == b.people[who].spot
      and a.people[who].facing == b.people[who].facing
      and a.people[who].knowledge == b.people[who].knowledge
      and a.people[who].patience == b.people[who].patience
  }
}

// Luck decides who slips, and nothing else.
pub proof fn only_slips_are_left_to_luck(a: Round, b: Round) {
  require differ_only_in_luck(a, b), has_no_new_slip(a), has_no_new_slip(b)
  claim a.actions == b.actions

  prove every who in 0..a.people.size { a.actions[who] == b.actions[who] } by {
    rounds_agree_before(
      a,
      b,
      max(a.actions[who]?.cue.start else 0, b.actions[who]?.cue.start else 0) + 1,
    )
  }
}

// Whoever starts before `time` in one round does just the same in the other.
spec fn is_matched_before(a: Round, b: Round, time: Int) -> Bool {
  every who in 0..a.people.size {
    if a.actions[who] is some(done) and done.cue.start < time {
      b.actions.get(who) == some(a.actions[who])
    }
  }
}

// It goes a tick at a time, since what someone does depends only on those who started earlier.
proof fn rounds_agree_before(a: Round, b: Round, time: Int) {
  require differ_only_in_luck(a, b), has_no_new_slip(a), has_no_new_slip(b)
  claim is_matched_before(a, b, time) and is_matched_before(b, a, time)
  decreases time

  if time > 0 {
    rounds_agree_before(a, b, time - 1)
    prove every who in 0..a.people.size {
      if a.actions[who] is some(done) and done.cue.start < time { b.actions[who] == a.actions[who] }
    } by {
      next_start_is_matched(a, b, who, time - 1)
    }

    prove every who in 0..a.people.size {
      if b.actions[who] is some(done) and done.cue.start < time { b.actions[who] == a.actions[who] }
    } by {
      next_start_is_matched(b, a, who, time - 1)
    }
  }
}

proof fn next_start_is_matched(a: Round, b: Round, who: Int, time: Int) {
  require differ_only_in_luck(a, b), has_no_new_slip(a), has_no_new_slip(b)
  require 0 <= who < a.people.size, is_matched_before(a, b, time), is_matched_before(b, a, time)
  claim if a.actions[who] is some(done) and done.cue.start <= time {
    b.actions[who] == a.actions[who]
  }

  view_is_the_same(a, b, who)
  prove if a.actions[who] is some(done) and done.cue.start <= time {
    b.actions[who]?.cue == done.cue
  }
}

proof fn view_is_the_same(a: Round, b: Round, who: Int) {
  require differ_only_in_luck(a, b), 0 <= who < a.people.size
  claim every other in 0..a.people.size {
    is_in_view(a.people, who, other) == is_in_view(b.people, who, other)
  }

  claim gives_up_at(a.people, who) == gives_up_at(b.people, who)
  claim trusts_habit(a.people, who) == trusts_habit(b.people, who)
}
