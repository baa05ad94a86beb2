// The screen that shows how each mistake spread.
import extra/term_ui as ui
import ./app { App, Trace }
import ./chart { Chart }
import ./figures
import ./group
import ./ledger { Entry }
import ./page { Page }
import ./palette
import ./routine
import ./scene { Figure, Scene, Thread }
import ./story

pub fn handle_keys(edit app: App) {
  if ui.is_pressed(:left) { app.browse_mistakes(-1) }
  if ui.is_pressed(:right) or ui.is_pressed(:tab) { app.browse_mistakes(1) }
  if ui.is_pressed(:char('r')) { app.replay_mistake() }
  if ui.is_pressed(:char('m')) or ui.is_pressed(:enter) or ui.is_pressed(:escape) { app.go_back() }
}

pub fn describe(app: App, trace: Trace) -> Page {
  entry = trace.entry()
  move = app.park.routine[entry.count]
  longest =
    entry.copies.max_by(mistake => mistake.copiers.size) else panic("an entry has a mistake")
  Page {
    heading: "Mistake {trace.at + 1} of {trace.entries.size}",
    caption: "Move {entry.count + 1}: {move.mistaken().title()} instead of {move.title()}",
    scene: family_tree(app, entry),
    chart: Chart { ..Chart(app.park), count: entry.count, person: entry.origin.person },
    story: [
      "First made by {story.trail(longest)}",
      "Made or remembered now by {story.list_names(entry.carriers.map(person => Size(person)))}",
    ],
    keys: [("←→", "mistakes"), ("r", "replay this move"), ("m", "back")],
  }
}

fn family_tree(app: App, entry: Entry) -> Scene {
  spots = app.park.formation.spots
  facing = routine.facing_before(app.park.routine, entry.count)
  wrong_move = app.park.routine[entry.count].mistaken()
  Scene {
    figures: List.filled_by(group.size, person => {
      figure = Figure { person, spot: spots[person], facing, color: palette.faint }
      if not entry.carriers.has(person) { return figure }
      figures.making(
        Figure { ..figure, color: palette.mistake, is_mistaken: true },
        wrong_move,
        :holding,
      )
    }),
    threads: entry.hops()
      .map(((from, to)) => Thread { from: spots[from], to: spots[to], color: palette.mistake }),
    selected: entry.origin.person,
  }
}
