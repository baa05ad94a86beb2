// What the viewer is looking at, and what they can do. This module knows nothing about the screen.
import ./forecast { Forecast }
import ./foresight { forecasts_come_true, goes_as_forecast }
import ./group { Formation, Person, Teacher }
import ./history { is_latest }
import ./lawn { Facing, Spot }
import ./ledger { Entry }
import ./park { Morning, Park, is_forecast, knows_the_same }
import ./playback { Playback, Speed }
import ./routine

// The mistakes that are going around, and the position of the one on the screen.
pub data Trace { entries: List<Entry>, at: Size } where at < entries.size

pub fn Trace.entry(self) -> read Entry { @entries[@at] }

pub type Mode = arranging | forecasting(Forecast) | watching(Playback) | tracing(Trace)

// These are the screens on which the teachers can be moved.
fn Mode.is_between_mornings(self) -> Bool {
  // The claims below use this too, so it has one of its own.
  claim result == (self is not :watching(_) | :tracing(_))

  self is :arranging | :forecasting(_)
}

// A forecast follows the teachers at once, and stays on the same move.
fn Mode.refresh(edit self, park: Park, teacher: Teacher) {
  if edit self is :forecasting(shown) {
    shown = Forecast { ..Forecast(park, teacher), count: shown.count }
  }
}

pub type App {
  pub readonly seed: Int,
  pub readonly park: Park,
  pub readonly last_morning: Morning? = none,
  last_formation: Formation,  // where people stood during it, or else where they started
  pub readonly mode: Mode = :arranging,
  pub readonly teacher: Teacher = 0,                      // the one that the arrows move
  pub readonly preview: Facing = routine.opening_facing,  // how the group faces between mornings
  pub readonly watched: Person? = none,                   // whose story is told during a morning
  pub readonly blocker: Person? = none,                   // who just kept a teacher from going back
  pub speed: Speed = :normal,
  pub readonly shows_help: Bool = false,
}
  // The morning that's played or traced is the one that the group really last practiced.
  claim if @last_morning is some(morning) { is_latest(@park, morning) }
  claim if @mode is :watching(playback) { @last_morning == playback.morning }

  // The mistakes that the viewer can go through are just those that are going around now.
  claim if @mode is :tracing(trace) {
    @last_morning is some(morning) and ledger.is_ledger(trace.entries, @park, morning)
  }

  // A forecast is never out of date.
  claim if @mode is :forecasting(shown) { is_forecast(@park, shown.morning) }
  claim if @mode is :forecasting(shown) {
    shown.morning == @park.forecast() and forecast.is_best(shown.best, @park, @teacher)
  }

  // The viewer moves only the teachers, and only between mornings.
  claim every method {
    every learner in group.teacher_count..group.size {
      @park.formation.spots[learner] == (old @park).formation.spots[learner]
    }
  }

  claim every method {
    (old @mode).is_between_mornings() or @park.formation == old @park.formation
  }

  // Skipping, replaying or anything else that the viewer does teaches nobody anything.
  claim every method except [begin_morning] { knows_the_same(old @park, @park) }
  claim every method except [begin_morning] { @last_morning == old @last_morning }

  // A teacher is sent back to where they really stood, and only a new morning changes that spot.
  claim if @last_morning is some(morning) {
    every count in 0..routine.length {
      every person in 0..group.size {
        morning[count].people[person].spot == @last_formation.spots[person]
      }
    }
  }

  claim every method except [begin_morning] { @last_formation == old @last_formation }

pub fn App.new(seed: Int) -> App {
  claim result.last_formation == result.park.formation

  park = Park(seed)
  App { seed, park, last_formation: park.formation }
}

pub fn App.next_teacher(edit self) {
  @teacher = (@teacher + 1) % group.teacher_count
  @mode.refresh(@park, @teacher)
}

pub fn App.move_teacher(edit self, toward: Facing) {
  claim every other in 0..group.size {
    other == old @teacher or @park.formation.spots[other] == (old @park).formation.spots[other]
  }

  if not @mode.is_between_mornings() { return }
  @park.move_teacher(@teacher, toward)
  @mode.refresh(@park, @teacher)
}

// The chosen teacher goes back to where they last stood, unless someone is standing there.
pub fn App.send_teacher_back(edit self) {
  claim @teacher == old @teacher and @preview == old @preview
  claim every other in 0..group.size {
    other == @teacher or @park.formation.spots[other] == (old @park).formation.spots[other]
  }

  spec stood = (old @last_formation).spots[old @teacher]
  claim if (old @mode).is_between_mornings() and not (old @park).formation.spots.has(stood) {
    @park.formation.spots[@teacher] == stood
  } else {
    identical(self, App { ..old self, blocker: @blocker })
  }

  // Afterward, either the teacher is on that spot, or whoever else has it is named.
  claim if (old @mode).is_between_mornings() {
    @blocker != @teacher and @park.formation.spots[@blocker else @teacher] == stood
  } else {
    @blocker == old @blocker
  }

  // The same screen shows, and a forecast stays on its move.
  claim match old @mode {
    :forecasting(before) => @mode is :forecasting(shown) and shown.count == before.count
    else => @mode == old @mode
  }

  if not @mode.is_between_mornings() { return }
  spot = @last_formation.spots[@teacher]
  occupant = @park.formation.spots.find(spot)
  @blocker = if occupant is some(other) and other != @teacher { other } else { none }
  if occupant is not none { return }
  @park.place_teacher(@teacher, spot)
  @mode.refresh(@park, @teacher)
}

pub fn App.dismiss_refusal(edit self) { @blocker = none }

pub fn App.turn_preview(edit self) { @preview = @preview.right() }

pub fn App.open_forecast(edit self) { @mode = :forecasting(Forecast(@park, @teacher)) }

pub fn App.browse_forecast(edit self, step: Int) {
  if edit @mode is :forecasting(shown) {
    shown.count = (shown.count + step).floor_mod(routine.length)
  }
}

pub fn App.take_best_spot(edit self) {
  claim every other in 0..group.size {
    other == old @teacher or @park.formation.spots[other] == (old @park).formation.spots[other]
  }

  // Afterward, no free spot would help more than the forecast on the screen.
  claim if old @mode is :forecasting(_) {
    @mode is :forecasting(shown) and every spot: Spot {
      forecast.helps_at_most(@park, @teacher, spot, forecast.moves_with(:helped, shown.morning))
    }
  }

  :forecasting(shown) = @mode else return
  @park.place_teacher(@teacher, shown.best.spot)
  @mode.refresh(@park, @teacher)
}

// The whole morning is worked out at once, so skipping it or replaying it changes nothing.
pub fn App.begin_morning(edit self) {
  claim @park.mornings_done == old @park.mornings_done + 1
  claim @mode is :watching(playback) and playback.count == 0 and playback.tick == 0
  claim if old @mode is :forecasting(shown) {
    @last_morning is some(real) and goes_as_forecast(@park.routine, real, shown.morning)
  }

  morning = @park.practice()
  proof if old @mode is :forecasting(shown) {
    forecasts_come_true(old @park, morning, shown.morning)
  }

  @last_morning = morning
  @last_formation = @park.formation
  @mode = :watching(Playback(morning))
}

pub fn App.replay(edit self) {
  if @last_morning is some(morning) { @mode = :watching(Playback(morning)) }
}

pub fn App.leave_screen(edit self) { @mode = :arranging }

pub fn App.open_help(edit self) { @shows_help = true }

pub fn App.close_help(edit self) { @shows_help = false }

// These go through the group, with a stop at nobody between the last person and the first.
pub fn App.watch_next(edit self) { @watched = Person.of((@watched else -1) + 1) }

pub fn App.watch_previous(edit self) { @watched = Person.of((@watched else group.size) - 1) }

pub fn App.is_playing(self) -> Bool {
  @mode is :watching(playback) and playback.status is :playing and not @shows_help
}

pub fn App.advance(edit self) {
  if edit @mode is :watching(playback) { playback.advance() }
}

pub fn App.pause_or_resume(edit self) {
  if edit @mode is :watching(playback) { playback.pause_or_resume() }
}

pub fn App.jump(edit self, moves: Int) {
  if edit @mode is :watching(playback) { playback.jump(moves) }
}

pub fn App.mistakes(self) -> List<Entry> {
  claim match @last_morning {
    some(morning) => ledger.is_ledger(result, @park, morning)
    none => result.is_empty()
  }

  if @last_morning is some(morning) { ledger.entries(@park, morning) } else { [] }
}

pub fn App.trace_mistakes(edit self) {
  // It's refused only when there's nothing to trace.
  claim if @mode is not :tracing(_) and @last_morning is some(morning) {
    ledger.is_ledger([], @park, morning)
  }

  entries = @mistakes()
  if not entries.is_empty() { @mode = :tracing(Trace { entries, at: 0 }) }
}

pub fn App.browse_mistakes(edit self, step: Int) {
  if edit @mode is :tracing(trace) { trace.at = (trace.at + step).floor_mod(trace.entries.size) }
}

// A mistake may be remembered, though nobody made it on the last morning.
pub fn App.is_in_replay(self, entry: Entry) -> Bool {
  morning = @last_morning else return false
  morning[entry.count].actions.any(action => action?.version.origin() == entry.origin)
}

// Shows the last morning, paused at the move that's being traced, if the mistake was made in it.
pub fn App.replay_mistake(edit self) {
  claim if old @mode is :tracing(trace)
      and @last_morning is some(morning)
      and ledger.is_made_in(trace.entry(), morning) {
    @mode is :watching(playback) and is_paused_on(playback, trace.entry())
  } else {
    identical(self, old self)
  }

  :tracing(trace) = @mode else return
  morning = @last_morning else return
  if not @is_in_replay(trace.entry()) { return }
  @mode = :watching(Playback.paused_at(morning, trace.entry().count))
}

// It stands still at a moment when somebody has started to make this very mistake, and not
// finished.
spec fn is_paused_on(shown: Playback, entry: Entry) -> Bool {
  shown.status is :paused
    and shown.count == entry.count
    and not playback.is_over(shown.round(), shown.tick)
    and any action in shown.round().actions {
      action is some(done)
        and done.version.origin() == entry.origin
        and done.cue.start <= shown.tick
    }
}
