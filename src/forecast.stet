// What the next morning would come to if nobody made a new slip.
import ./group { Person }
import ./park { Morning, Park }
import ./round { Round }
import ./routine { Count }

// It's worked out when it's opened, and not each time that the screen is drawn.
pub data Forecast {
  morning: Morning,
  count: Count,  // the move that's shown
}

pub fn Forecast.new(park: Park) -> Forecast {
  morning = park.forecast()
  Forecast { count: first_trouble(morning) else 0, morning }
}

// What one move comes to for one learner.
pub type Outcome = helped | waiting | wrong | known

pub fn outcome(round: Round, learner: Person) -> Outcome {
  done = round.actions[learner] else return :waiting
  if not done.version.is_right() {
    :wrong
  } else if done.cue.source is :habit {
    :known
  } else {
    :helped
  }
}

// How many of the learners' moves have each outcome.
pub data Totals { helped: Size = 0, waiting: Size = 0, wrong: Size = 0, known: Size = 0 }

pub fn totals(morning: Morning) -> Totals {
  var sums = Totals {}
  for round in morning {
    for learner in group.teacher_count..group.size {
      match outcome(round, learner) {
        :helped => sums.helped += 1
        :waiting => sums.waiting += 1
        :wrong => sums.wrong += 1
        :known => sums.known += 1
      }
    }
  }

  sums
}

// The first move in which anyone waits or is wrong.
fn first_trouble(morning: Morning) -> Count? {
  Count.of(try morning.find_where(round => round.actions.any(action => action?.version != :right)))
}
