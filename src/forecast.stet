// What the next morning would come to if nobody made a new slip, and where a teacher would help
// the most.
import ./group { Person, Teacher }
import ./lawn { Spot }
import ./park { Morning, Park }
import ./round { Round }
import ./routine { Count }

// It takes a morning for each free spot to work out, so it's kept until a teacher is chosen or
// moved.
pub data Forecast {
  morning: Morning,
  best: Placing,  // for the chosen teacher
  count: Count,   // the move that's shown
}

pub fn Forecast.new(park: Park, teacher: Teacher) -> Forecast {
  morning = park.forecast()
  Forecast { count: first_trouble(morning) else 0, morning, best: best_placing(park, teacher) }
}

// What one move comes to for one learner.
pub type Outcome = helped | waiting | wrong | known

pub fn outcome(round: Round, learner: Person) -> Outcome {
  done = round.actions[learner] else return :waiting
  if not done.version.is_right() {
    :wrong
  } else if done.cue.source is :habit {
    :known
  } else {
    :helped
  }
}

// How many of the learners' moves have each outcome.
pub data Totals { helped: Size = 0, waiting: Size = 0, wrong: Size = 0, known: Size = 0 }

pub fn totals(morning: Morning) -> Totals {
  var sums = Totals {}
  for round in morning {
    for learner in group.teacher_count..group.size {
      match outcome(round, learner) {
        :helped => sums.helped += 1
        :waiting => sums.waiting += 1
        :wrong => sums.wrong += 1
        :known => sums.known += 1
      }
    }
  }

  sums
}

// The first move in which anyone waits or is wrong.
fn first_trouble(morning: Morning) -> Count? {
  Count.of(try morning.find_where(round => round.actions.any(action => action?.version != :right)))
}

// A spot for a teacher, and what the morning would come to with them on it.
pub data Placing { spot: Spot, totals: Totals }

fn Placing.new(park: Park, teacher: Teacher, spot: Spot) -> Placing {
  var moved = copy park
  moved.place_teacher(teacher, spot)
  Placing { spot, totals: totals(moved.forecast()) }
}

// Of a teacher's own spot and the free ones, the one that gives the most helped moves. Their own
// wins a tie. Other ties go to the fewest wrong moves, and then to the first that's tried.
fn best_placing(park: Park, teacher: Teacher) -> Placing {
  own = park.formation.spots[teacher]
  var best = Placing(park, teacher, own)
  for spot in lawn.all_spots() {
    if park.formation.spots.has(spot) { continue }

    tried = Placing(park, teacher, spot)
    wins_a_tie = best.spot != own and tried.totals.wrong < best.totals.wrong
    if tried.totals.helped > best.totals.helped
        or (tried.totals.helped == best.totals.helped and wins_a_tie) {
      best = tried
    }
  }

  best
}
