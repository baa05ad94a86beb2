// What the next morning would come to if nobody made a new slip, and where a teacher would help
// the most.
import ./group { Person, Teacher }
import ./lawn { Spot }
import ./memory
import ./park { Morning, Park, is_moved }
import ./round { Round }
import ./routine { Count }

// It takes a morning for each free spot to work out, so it's kept until a teacher is chosen or
// moved.
pub data Forecast {
  morning: Morning,
  best: Placing,  // for the chosen teacher
  count: Count,   // the move that's shown
}

pub fn Forecast.new(park: Park, teacher: Teacher) -> Forecast {
  claim result.morning == park.forecast() and is_best(result.best, park, teacher)

  morning = park.forecast()
  Forecast { count: first_trouble(morning) else 0, morning, best: best_placing(park, teacher) }
}

// What one move comes to for one learner.
pub type Outcome = helped | waiting | wrong | known

pub fn outcome(round: Round, learner: Person) -> Outcome {
  claim every kind: Outcome { (result == kind) == has_outcome(round, learner, kind) }

  done = round.actions[learner] else return :waiting
  if not done.version.is_right() {
    :wrong
  } else if done.cue.source is :habit {
    :known
  } else {
    :helped
  }
}

pub spec fn has_outcome(round: Round, learner: Int, kind: Outcome) -> Bool {
  some(action) = round.actions.get(learner) else return false
  is_right = action is some(done) and done.version is :right
  is_known = round.people[learner].knowledge is :remembered(kept)
    and kept.strength >= memory.sure_strength
    and kept.version is :right
  match kind {
    :waiting => action is none
    :wrong => action is not none and not is_right
    :known => is_right and is_known
    :helped => is_right and not is_known
  }
}

// How many of the learners' moves have each outcome.
pub data Totals { helped: Size = 0, waiting: Size = 0, wrong: Size = 0, known: Size = 0 }

pub fn totals(morning: Morning) -> Totals {
  claim are_totals_of(result, morning)

  var sums = Totals {}
  for count, round in morning {
    for learner in group.teacher_count..group.size {
      invariant every kind: Outcome {
        sums.of(kind) == moves_with(kind, morning[..count]) + learners_with(kind, round, learner)
      }

      match outcome(round, learner) {
        :helped => sums.helped += 1
        :waiting => sums.waiting += 1
        :wrong => sums.wrong += 1
        :known => sums.known += 1
      }
    }
  }

  sums
}

spec fn Totals.of(self, kind: Outcome) -> Int {
  match kind {
    :helped => @helped
    :waiting => @waiting
    :wrong => @wrong
    :known => @known
  }
}

spec fn are_totals_of(sums: Totals, rounds: [Round]) -> Bool {
  every kind: Outcome { sums.of(kind) == moves_with(kind, rounds) }
}

pub spec fn moves_with(kind: Outcome, rounds: [Round]) -> Int {
  rounds.sum(round => learners_with(kind, round, group.size))
}

spec fn learners_with(kind: Outcome, round: Round, end: Int) -> Int {
  range_list(group.teacher_count, end).count(learner => has_outcome(round, learner, kind))
}

// The first move in which anyone waits or is wrong.
fn first_trouble(morning: Morning) -> Count? {
  Count.of(try morning.find_where(round => round.actions.any(action => action?.version != :right)))
}

// A spot for a teacher, and what the morning would come to with them on it.
pub data Placing { spot: Spot, totals: Totals }

fn Placing.new(park: Park, teacher: Teacher, spot: Spot) -> Placing {
  proved require park.formation.has_room_for(teacher, spot)
  claim result.spot == spot and is_true_placing(result, park, teacher)

  var trial = copy park
  trial.place_teacher(teacher, spot)
  Placing { spot, totals: totals(trial.forecast()) }
}

spec fn is_true_placing(placing: Placing, park: Park, teacher: Teacher) -> Bool {
  park.formation.has_room_for(teacher, placing.spot) and every moved: Park {
    if is_moved(park, teacher, placing.spot, moved) {
      if moved.forecast() returns morning { are_totals_of(placing.totals, morning) }
    }
  }
}

// With the teacher on this spot, no more than `most` moves would be helped.
pub spec fn helps_at_most(park: Park, teacher: Teacher, spot: Spot, most: Int) -> Bool {
  every moved: Park {
    if is_moved(park, teacher, spot, moved) {
      if moved.forecast() returns morning { moves_with(:helped, morning) <= most }
    }
  }
}

pub spec fn is_best(best: Placing, park: Park, teacher: Teacher) -> Bool {
  is_true_placing(best, park, teacher)
    and every spot: Spot { helps_at_most(park, teacher, spot, best.totals.helped) }
}

// Of a teacher's own spot and the free ones, the one that gives the most helped moves. Their own
// wins a tie. Other ties go to the fewest wrong moves, and then to the first that's tried.
fn best_placing(park: Park, teacher: Teacher) -> Placing {
  claim is_best(result, park, teacher)

  own = park.formation.spots[teacher]
  var best = Placing(park, teacher, own)
  spots = lawn.all_spots()
  for at, spot in spots {
    invariant is_true_placing(best, park, teacher)
      and helps_at_most(park, teacher, own, best.totals.helped)
    invariant every earlier in spots[..at] {
      helps_at_most(park, teacher, earlier, best.totals.helped)
    }

    if park.formation.spots.has(spot) { continue }

    tried = Placing(park, teacher, spot)
    wins_a_tie = best.spot != own and tried.totals.wrong < best.totals.wrong
    if tried.totals.helped > best.totals.helped
        or (tried.totals.helped == best.totals.helped and wins_a_tie) {
      best = tried
    }
  }

  best
}
