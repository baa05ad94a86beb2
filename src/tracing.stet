// The screen that shows how each mistake spread.
import extra/term_ui as ui
import ./app { App, Trace }
import ./chart { Chart }
import ./figures
import ./group { Person }
import ./lawn { Spot }
import ./ledger { Entry }
import ./page { Page }
import ./palette
import ./routine
import ./scene { Figure, Scene, Thread }
import ./story

pub fn handle_keys(edit app: App) {
  if ui.is_pressed(:left) { app.browse_mistakes(-1) }
  if ui.is_pressed(:right) or ui.is_pressed(:tab) { app.browse_mistakes(1) }
  if ui.is_pressed(:char('r')) { app.replay_mistake() }
  if ui.is_pressed(:char('m')) or ui.is_pressed(:enter) or ui.is_pressed(:escape) { app.go_back() }
}

pub fn describe(app: App, trace: Trace) -> Page {
  claim shows_spread(result.scene, trace.entry(), app.park.formation.spots)
  claim result.chart.person == trace.entry().origin.person

  entry = trace.entry()
  move = app.park.routine[entry.count]
  longest =
    entry.copies.max_by(mistake => mistake.copiers.size) else panic("an entry has a mistake")
  Page {
    heading: "Mistake {trace.at + 1} of {trace.entries.size}",
    caption: "Move {entry.count + 1}: {move.mistaken().title()} instead of {move.title()}",
    scene: family_tree(app, entry),
    chart: Chart { ..Chart(app.park), count: entry.count, person: entry.origin.person },
    story: [
      "First made by {story.trail(longest)}",
      "Made or remembered now by {story.list_names(entry.carriers.map(person => Size(person)))}",
    ],
    keys: [("←→", "mistakes"), ("r", "replay this move"), ("m", "back")],
  }
}

// Whoever first made the mistake is picked out, and those who have it now are marked. There's a
// line wherever it passed from one person to another, and nowhere else.
spec fn shows_spread(scene: Scene, entry: Entry, spots: [Spot]) -> Bool {
  scene.selected == entry.origin.person
    and scene.figures.size == group.size
    and (every person in 0..group.size {
      scene.figures[person].person == person
        and scene.figures[person].spot == spots[person]
        and scene.figures[person].is_mistaken == entry.carriers.has(person)
    })
    and every from: Person {
      every to: Person {
        scene.threads.any(thread => thread.from == spots[from] and thread.to == spots[to])
          == ledger.passed_between(entry.copies, from, to)
      }
    }
    and every thread in scene.threads { spots.has(thread.from) and spots.has(thread.to) }
}

fn family_tree(app: App, entry: Entry) -> Scene {
  claim shows_spread(result, entry, app.park.formation.spots)

  spots = app.park.formation.spots
  facing = routine.facing_before(app.park.routine, entry.count)
  wrong_move = app.park.routine[entry.count].mistaken()
  Scene {
    figures: List.filled_by(group.size, person => {
      figure = Figure { person, spot: spots[person], facing, color: palette.faint }
      if not entry.carriers.has(person) { return figure }
      figures.making(
        Figure { ..figure, color: palette.mistake, is_mistaken: true },
        wrong_move,
        :holding,
      )
    }),
    threads: entry.hops()
      .map(((from, to)) => Thread { from: spots[from], to: spots[to], color: palette.mistake }),
    selected: entry.origin.person,
  }
}
