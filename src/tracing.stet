// The screen that shows how each mistake spread.
import extra/term_ui as ui
import ./app { App, Trace }
import ./chart { Chart }
import ./figures
import ./group { Person }
import ./history
import ./lawn { Spot }
import ./ledger { Entry }
import ./memory { Link }
import ./page { Page }
import ./palette
import ./park { Park, facings_are_true, has_mistake, has_true_facings, was_facing }
import ./routine
import ./scene { Figure, Scene, Thread }
import ./story

pub fn handle_keys(edit app: App) {
  if ui.is_pressed(:left) { app.browse_mistakes(-1) }
  if ui.is_pressed(:right) or ui.is_pressed(:tab) { app.browse_mistakes(1) }
  if ui.is_pressed(:char('r')) { app.replay_mistake() }
  if ui.is_pressed(:char('m')) or ui.is_pressed(:enter) or ui.is_pressed(:escape) { app.go_back() }
}

pub fn describe(app: App, trace: Trace) -> Page {
  proved require app.mode == :tracing(trace)
  claim shows_spread(result.scene, trace.entry(), app.park.formation.spots)
  claim shows_how_they_faced(result.scene, trace.entry(), app.park)
  claim shows_models_in_front(result.scene, trace.entry())
  claim shows_nobody_in_the_way(result.scene)
  claim result.chart.person == trace.entry().origin.person

  proof trace_has_true_facings(app, trace)
  entry = trace.entry()
  move = app.park.routine[entry.count]
  longest =
    entry.copies.max_by(mistake => mistake.copiers.size) else panic("an entry has a mistake")
  Page {
    heading: "Mistake {trace.at + 1} of {trace.entries.size}",
    caption: "Move {entry.count + 1}: {move.mistaken().title()} instead of {move.title()}",
    scene: family_tree(app, entry),
    chart: Chart { ..Chart(app.park), count: entry.count, person: entry.origin.person },
    story: [
      "First made by {story.trail(longest)}",
      "Made or remembered now by {story.list_names(entry.carriers.map(person => Size(person)))}",
    ],
    keys: [("←→", "mistakes"), ("r", "replay this move"), ("m", "back")],
  }
}

// Whoever first made the mistake is picked out, and those who have it now are marked. There's a
// line wherever it passed from one person to another, and nowhere else.
spec fn shows_spread(scene: Scene, entry: Entry, spots: [Spot]) -> Bool {
  scene.selected == entry.origin.person
    and scene.figures.size == group.size
    and (every person in 0..group.size {
      scene.figures[person].person == person
        and scene.figures[person].spot == spots[person]
        and scene.figures[person].is_mistaken == entry.carriers.has(person)
    })
    and every from: Person {
      every to: Person {
        scene.threads.any(thread => thread.from == spots[from] and thread.to == spots[to])
          == ledger.passed_between(entry.copies, from, to)
      }
    }
    and every thread in scene.threads { spots.has(thread.from) and spots.has(thread.to) }
}

// Whoever is in the mistake's histories faces as they really did, on the last morning that those
// give them. Everyone else faces as the routine says.
spec fn shows_how_they_faced(scene: Scene, entry: Entry, park: Park) -> Bool {
  (every link: Link {
    if ledger.is_last_link(entry.copies, link) {
      link.person < group.size
        and was_facing(park, link, entry.count, scene.figures[link.person].facing)
    }
  })
    and every person in 0..group.size {
      scene.figures[person].facing == routine.facing_before(park.routine, entry.count)
        or any link: Link {
          link.person == person and ledger.has_link(entry.copies, link)
        }
    }
}

// Nobody seems to have last caught the mistake from someone who is behind or beside them.
spec fn shows_models_in_front(scene: Scene, entry: Entry) -> Bool {
  every mistake in entry.copies {
    every at in 0..mistake.copiers.size {
      if ledger.is_last_link(entry.copies, mistake.copiers[at]) {
        scene.figures.get(mistake.copiers[at].person) is some(copier)
          and scene.figures.get(history.link_at(mistake, at).person) is some(model)
          and lawn.is_in_front(copier.spot, copier.facing, model.spot)
      }
    }
  }
}

// Nobody seems to have copied through someone else.
spec fn shows_nobody_in_the_way(scene: Scene) -> Bool {
  every thread in scene.threads {
    every figure in scene.figures { not lawn.is_in_the_way(thread.to, thread.from, figure.spot) }
  }
}

// Each of a trace's histories is one that somebody really has, so its facings are true.
proof fn trace_has_true_facings(app: App, trace: Trace) {
  require app.mode == :tracing(trace)

  spec entry = trace.entry()
  claim every mistake in entry.copies { has_true_facings(app.park, mistake, entry.count) }

  if app.last_morning is some(morning) {
    prove every mistake in entry.copies {
      every person in entry.carriers {
        if has_mistake(app.park, morning, entry.count, person, mistake) {
          has_true_facings(app.park, mistake, entry.count)
        }
      }
    } by {
      facings_are_true(app.park, morning, entry.count, person, mistake)
    }
  }
}

fn family_tree(app: App, entry: Entry) -> Scene {
  proved require every mistake in entry.copies { has_true_facings(app.park, mistake, entry.count) }
  claim shows_spread(result, entry, app.park.formation.spots)
  claim shows_how_they_faced(result, entry, app.park)
  claim shows_models_in_front(result, entry)
  claim shows_nobody_in_the_way(result)

  spots = app.park.formation.spots
  usual_facing = routine.facing_before(app.park.routine, entry.count)
  wrong_move = app.park.routine[entry.count].mistaken()
  Scene {
    figures: List.filled_by(group.size, person => {
      facing = entry.last_link(person)?.facing else usual_facing
      figure = Figure { person, spot: spots[person], facing, color: palette.faint }
      if not entry.carriers.has(person) { return figure }

      // Even in a turn, the head shows whom they could see as the move began.
      marked = Figure { ..figure, color: palette.mistake, is_mistaken: true }
      Figure { ..figures.making(marked, wrong_move, :holding), facing }
    }),
    threads: entry.hops()
      .map(((from, to)) => Thread { from: spots[from], to: spots[to], color: palette.mistake }),
    selected: entry.origin.person,
  }
}
