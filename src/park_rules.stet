// The rules that a Park and its mornings are proved to obey. Nothing here is built. Those about
// traces are in history.stet, and why a forecast comes true is in foresight.stet.
part of park

// The teachers know every move by heart, and nobody else knows any that way.
spec fn is_mind_of(person: Int, mind: Mind) -> Bool {
  every count in 0..routine.length {
    (mind.knowledge[count] is :by_heart) == (person < group.teacher_count)
  }
}

pub spec fn knows_the_same(before: Park, after: Park) -> Bool {
  after.minds == before.minds
    and after.mornings_done == before.mornings_done
    and after.routine == before.routine
    and after.past == before.past
    and identical(after.rng, before.rng)
}

// The two are alike, except that afterward this teacher is on this spot.
pub spec fn is_moved(before: Park, teacher: Teacher, spot: Spot, after: Park) -> Bool {
  knows_the_same(before, after) and every person in 0..group.size {
    after.formation.spots[person]
      == if person == teacher { spot } else { before.formation.spots[person] }
  }
}

// Each move of the morning starts from where people stand, what they knew at dawn, and the way that
// the last move left them facing.
pub spec fn is_next_morning(park: Park, rounds: [Round]) -> Bool {
  (every count in 0..rounds.size { is_set_in(park, count, rounds[count]) })
    and every count in 0..rounds.size {
      every person in 0..group.size {
        rounds[count].people[person].facing == facing_after(park.routine, rounds, count, person)
      }
    }
}

spec fn is_set_in(park: Park, count: Int, round: Round) -> Bool {
  round.morning == park.mornings_done + 1
    and round.people.size == group.size
    and every person in 0..group.size {
      round.people[person].spot == park.formation.spots[person]
        and round.people[person].knowledge == park.minds[person].knowledge[count]
        and round.people[person].patience == park.minds[person].patience
    }
}

// How someone faces once this many moves are done. Only a turn that they make changes it. The
// opening facing and a wrong turn are written out, so that this doesn't rest on routine.stet's.
spec fn facing_after(moves: [Move], rounds: [Round], moves_done: Int, person: Int) -> Facing {
  if moves_done == 0 { return :north }
  last = rounds[moves_done - 1]
  if moves[moves_done - 1] is :turn(toward) and last.actions[person] is some(done) {
    if done.version is :right { toward } else { toward.opposite() }
  } else {
    last.people[person].facing
  }
}

spec fn has_lucks(round: Round, lucks: [Luck]) -> Bool {
  every person in 0..round.people.size { lucks.get(person) == round.people[person].luck }
}

pub spec fn is_forecast(park: Park, morning: Morning) -> Bool {
  is_next_morning(park, morning) and every round in morning { has_no_new_slip(round) }
}

// On how many of these mornings someone copied this move wrong.
spec fn wrong_copies(past: [List<Round>], person: Int, count: Int) -> Int {
  past.count(
    morning => morning.get(count) is some(round)
      and round.actions.get(person) is some(action)
      and learning.is_wrong_copy(action)
  )
}

// Nobody is sure of a wrong move without having copied it wrong at least four times.
pub proof fn a_wrong_habit_takes_four_copies(park: Park, person: Person, count: Count) {
  claim if park.knowledge(person, count) is :remembered(kept) and kept.is_sure() {
    kept.version is :right or wrong_copies(park.past, person, count) >= 4
  }
}
