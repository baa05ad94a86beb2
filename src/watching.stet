// The screen on which a morning plays.
import extra/term_ui as ui
import ./app { App }
import ./chart
import ./figures
import ./group { Person }
import ./lawn { Spot }
import ./page { Page }
import ./playback { Playback, Status }
import ./round { Round, has_view_of }
import ./routine
import ./scene { Scene }
import ./story

pub fn handle_keys(edit app: App) {
  claim app.park.mornings_done == old app.park.mornings_done
  claim if old app.mode is :watching(_) {
    app.mode is :watching(_) or ui.is_pressed(key: :enter) returned true
  }

  if ui.is_pressed(:char(' ')) { app.pause_or_resume() }
  if ui.is_pressed(:down) or ui.is_pressed(:tab) { app.watch_next() }
  if ui.is_pressed(:up) { app.watch_previous() }
  if ui.is_pressed(:left) { app.jump(-1) }
  if ui.is_pressed(:right) { app.jump(1) }
  if ui.is_pressed(:char('+')) or ui.is_pressed(:char('=')) { app.speed = app.speed.faster() }
  if ui.is_pressed(:char('-')) { app.speed = app.speed.slower() }
  if ui.is_pressed(:enter) { app.leave_screen() }
  if app.is_playing() and ui.every("tick", app.speed.tick_time) { app.advance() }
}

pub fn describe(app: App, playback: Playback) -> Page {
  claim result.scene.figures.size == group.size
  claim every person in 0..group.size {
    figures.shows(result.scene.figures[person], playback.round(), person, playback.tick)
  }

  // The spots that are lit are just those that the chosen person can see.
  claim result.scene.selected == app.watched
  claim every spot: Spot {
    result.scene.in_view.has(spot)
      == (app.watched is some(person) and has_view_of(playback.round().people, person, spot))
  }

  claim figures.shows_copying(result.scene.sight_lines, playback.round(), playback.tick)

  round = playback.round()
  move = app.park.routine[playback.count]
  pace = match playback.status {
    :playing => app.speed.title
    :paused => "paused"
    :over => "over"
  }

  Page {
    heading: if pace.is_empty() {
      "Morning {round.morning}"
    } else {
      "Morning {round.morning}, {pace}"
    },
    caption: "Move {playback.count + 1} of {routine.length}: {move.title()}",
    scene: Scene {
      figures: List.filled_by(
        group.size,
        person => figures.during(round, move, person, playback.tick),
      ),
      sight_lines: figures.sight_lines(round, playback.tick, is_turn: move is :turn(_)),
      selected: app.watched,
      in_view: if app.watched is some(person) { spots_in_view(round, person) } else { [] },
      daylight: playback.fraction(),
    },
    chart: chart.during(app.park, playback, app.watched),
    story: match app.watched {
      some(person) => story.of_person(round, move, person)
      none => story.of_group(round, move, playback.tick)
    },
    keys: keys(playback.status),
  }
}

fn keys(status: Status) -> List<(Text, Text)> {
  browsing: List<(Text, Text)> = [("←→", "moves"), ("↑↓", "people"), ("+-", "speed")]
  match status {
    :playing => [("space", "pause")] + browsing + [("enter", "skip")]
    :paused => [("space", "play")] + browsing + [("enter", "skip")]
    :over => browsing + [("enter", "done")]
  }
}

// If a learner is moving on one page, their model was already moving on the page before.
pub proof fn nobody_is_drawn_moving_first(
  app: App,
  earlier: Playback,
  now: Playback,
  person: Person,
  model: Person,
) {
  require earlier.round() == now.round(), now.round().people.size == group.size
  require now.round().actions[person] is some(done) and done.cue.source == :model(model)
  claim if describe(app, now) returns page {
    if figures.is_moving(page.scene.figures[person]) {
      now.tick > 0
        and if describe(app, earlier) returns page_before {
          earlier.tick != now.tick - 1 or figures.is_moving(page_before.scene.figures[model])
        }
    }
  }
}

// What someone could see as the move began.
fn spots_in_view(round: Round, person: Person) -> List<Spot> {
  claim every spot: Spot { result.has(spot) == has_view_of(round.people, person, spot) }

  eye = round.people[person]
  crowd = round.people.map(other => other.spot)
  lawn.all_spots().filter(spot => lawn.can_see(eye.spot, eye.facing, spot, crowd))
}
