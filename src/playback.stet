// A morning that has been worked out, played back tick by tick.
import ./park { Morning }
import ./round { Round }
import ./routine { Count }

// Each person takes this long to ease into a move, or out of it.
pub const easing_ticks = 3

// Everyone holds the move until the last to start has held it for this long.
const holding_ticks = 9
const resting_ticks = 3

// By this tick, it's plain that someone who is waiting isn't just a moment late.
pub const waiting_shows_at = 4

// Even if nobody is late, a move is given time to show that some are waiting.
const shortest_spread = waiting_shows_at + 1

pub type Phase = still | easing_in | holding | easing_out | finished

// Where someone is in a move, `tick` ticks after the count.
pub fn phase(round: Round, person: Size, tick: Size) -> Phase {
  require person < round.people.size
  claim (result is not :still)
    == (round.actions[person] is some(action) and action.cue.start <= tick)

  // Everyone finishes together.
  claim (result is :finished) == (round.actions[person] is not none and is_over(round, tick))

  action = round.actions[person] else return :still
  if tick < action.cue.start { return :still }
  if tick < action.cue.start + easing_ticks { return :easing_in }
  release = release_tick(round)
  if tick < release {
    :holding
  } else if tick < release + easing_ticks {
    :easing_out
  } else {
    :finished
  }
}

// Nobody is shown moving unless their model was already moving a tick earlier.
pub proof fn nobody_is_shown_moving_first(round: Round, person: Size, model: Size, tick: Size) {
  require person < round.people.size
  require round.actions[person] is some(action) and action.cue.source == :model(model)
  claim if phase(round, person, tick) returns now {
    if now is not :still {
      tick > 0 and if phase(round, model, tick - 1) returns earlier { earlier is not :still }
    }
  }
}

// A round is over once the last to start has had time to ease in, hold the move and ease out.
pub spec fn is_over(round: Round, tick: Int) -> Bool {
  have_started_by(round, tick - holding_ticks - 2 * easing_ticks)
}

spec fn have_started_by(round: Round, tick: Int) -> Bool {
  shortest_spread <= tick and every action in round.actions {
    if action is some(done) { done.cue.start <= tick }
  }
}

fn release_tick(round: Round) -> Size {
  claim have_started_by(round, result - holding_ticks - easing_ticks)
  claim not have_started_by(round, result - holding_ticks - easing_ticks - 1)

  var last_start: Size = shortest_spread
  for action in round.actions {
    if action is some(done) { last_start = max(last_start, done.cue.start) }
  }

  last_start + easing_ticks + holding_ticks
}

// By then even the last to start is holding the move, and nobody has let go of it.
fn last_holding_tick(round: Round) -> Size { release_tick(round) - 1 }

pub table Speed | tick_time: Duration | title: Str {
  slow          | 180ms               | "half speed"
  normal        | 90ms                | ""
  brisk         | 45ms                | "double speed"
  racing        | 18ms                | "five times speed"
}

pub table Speed.faster(self) -> Speed {
  :slow             => :normal
  :normal           => :brisk
  :brisk or :racing => :racing
}

pub table Speed.slower(self) -> Speed {
  :slow or :normal => :slow
  :brisk           => :normal
  :racing          => :brisk
}

// A morning that has played to its end is `over`, and stays on its last tick.
pub type Status = playing | paused | over

pub type Playback {
  pub readonly morning: Morning,
  pub readonly count: Count = 0,
  pub readonly tick: Size = 0,
  pub readonly status: Status = :playing,
}

pub fn Playback.new(take morning: Morning) -> Playback { Playback { morning } }

// Paused while everyone is holding this move.
pub fn Playback.paused_at(take morning: Morning, count: Count) -> Playback {
  Playback { tick: last_holding_tick(morning[count]), morning, count, status: :paused }
}

pub fn Playback.round(self) -> read Round { @morning[@count] }

fn Playback.ticks_in_round(self) -> Size { release_tick(@round()) + easing_ticks + resting_ticks }

// How much of the morning has gone, from 0 to 1.
pub fn Playback.fraction(self) -> F64 {
  (F64(@count) + F64(@tick) / F64(@ticks_in_round())) / F64(routine.length)
}

pub fn Playback.advance(edit self) {
  // No tick is skipped, and no move is cut short.
  claim @morning == old @morning
  claim (@status == old @status and @count == old @count and @tick == old @tick + 1)
    or (is_over((old self).round(), old @tick)
      and if old @count < routine.length - 1 {
        @status == old @status and @count == old @count + 1 and @tick == 0
      } else {
        @status is :over and @count == old @count and @tick == old @tick
      })

  if @tick + 1 < @ticks_in_round() {
    @tick += 1
  } else if Count.of(@count + 1) is some(next) {
    @count = next
    @tick = 0
  } else {
    @status = :over
  }
}

pub fn Playback.pause_or_resume(edit self) {
  match @status {
    :playing => @status = :paused
    :paused => @status = :playing
    :over => {}
  }
}

// Goes forward or back by some moves, if the routine has that many. While paused, it goes to the
// moment when everyone is holding the move, since there's nothing to see at its start.
pub fn Playback.jump(edit self, moves: Int) {
  if @status is :over { @status = :paused }
  @count = Count.of(@count + moves) else @count
  @tick = if @status is :paused { last_holding_tick(@round()) } else { 0 }
}
