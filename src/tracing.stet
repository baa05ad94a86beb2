// The screen that shows how each mistake spread.
import extra/term_ui as ui
import ./app { App, Trace }
import ./chart { Chart }
import ./figures
import ./group { Person }
import ./history { fits_the_lawn, has_mistake, mistakes_fit_the_lawn, was_facing }
import ./lawn { Spot }
import ./ledger { Entry }
import ./memory { Link }
import ./page { Page }
import ./palette
import ./park { Park }
import ./routine
import ./scene { Figure, Scene, SightLine }
import ./story

pub fn handle_keys(edit app: App) {
  if ui.is_pressed(:left) { app.browse_mistakes(-1) }
  if ui.is_pressed(:right) or ui.is_pressed(:tab) { app.browse_mistakes(1) }
  if ui.is_pressed(:char('r')) { app.replay_mistake() }
  if ui.is_pressed(:char('m')) or ui.is_pressed(:enter) or ui.is_pressed(:escape) {
    app.leave_screen()
  }
}

pub fn describe(app: App, trace: Trace) -> Page {
  proved require app.mode == :tracing(trace)
  claim shows_spread(result.scene, trace.entry(), app.park.formation.spots)
  claim shows_how_they_faced(result.scene, trace.entry(), app.park)
  claim shows_models_in_front(result.scene, trace.entry())
  claim shows_nobody_in_the_way(result.scene)
  claim result.chart.person == trace.entry().origin.person

  proof trace_fits_the_lawn(app, trace)
  entry = trace.entry()
  move = app.park.routine[entry.count]
  longest =
    entry.histories.max_by(mistake => mistake.copiers.size) else panic("an entry has a mistake")
  names = story.list_names(entry.carriers.map(person => Size(person)))
  is_in_replay = app.is_in_replay(entry)
  Page {
    heading: "Mistake {trace.at + 1} of {trace.entries.size}",
    caption: "Move {entry.count + 1}: {move.mistaken().title()} instead of {move.title()}",
    scene: family_tree(app, entry),
    chart: Chart { ..Chart(app.park), count: entry.count, person: entry.origin.person },
    story: [
      "First made by {story.trail(longest)}",
      if is_in_replay {
        "Made or remembered now by {names}"
      } else {
        "Remembered now by {names}, but not in the replay"
      },
    ],
    keys: if is_in_replay {
      [("←→", "mistakes"), ("r", "replay this move"), ("m", "back")]
    } else {
      [("←→", "mistakes"), ("m", "back")]
    },
  }
}

// Just the learners are shown. Whoever first made the mistake is picked out, and those who have it
// now are marked. There's a line wherever it passed from one person to another, and nowhere else.
spec fn shows_spread(scene: Scene, entry: Entry, spots: [Spot]) -> Bool {
  scene.selected == entry.origin.person
    and scene.figures.size == group.size - group.teacher_count
    and (every person in group.teacher_count..group.size {
      figure_of(scene, person) is some(figure)
        and figure.person == person
        and figure.spot == spots[person]
        and figure.is_mistaken == entry.carriers.has(person)
    })
    and (every person in entry.carriers { figure_of(scene, person) is not none })
    and every from: Person {
      every to: Person {
        scene.sight_lines.any(line => line.from == spots[from] and line.to == spots[to])
          == ledger.passed_between(entry.histories, from, to)
      }
    }
    and every line in scene.sight_lines { spots.has(line.from) and spots.has(line.to) }
}

spec fn figure_of(scene: Scene, learner: Int) -> Figure? {
  scene.figures.get(learner - group.teacher_count)
}

// Whoever is in the mistake's histories is shown, and faces as they really did, on the last morning
// that those give them. Everyone else faces as the routine says.
spec fn shows_how_they_faced(scene: Scene, entry: Entry, park: Park) -> Bool {
  (every link: Link {
    if ledger.has_link(entry.histories, link) { figure_of(scene, link.person) is not none }
  }) and every figure in scene.figures { faces_as_they_did(figure, entry, park) }
}

spec fn faces_as_they_did(figure: Figure, entry: Entry, park: Park) -> Bool {
  (every link: Link {
    if link.person == figure.person and ledger.is_last_link(entry.histories, link) {
      was_facing(park, link, entry.count, figure.facing)
    }
  })
    and (figure.facing == routine.facing_before(park.routine, entry.count) or any link: Link {
      link.person == figure.person and ledger.has_link(entry.histories, link)
    })
}

// Nobody seems to have last caught the mistake from someone who is behind or beside them.
spec fn shows_models_in_front(scene: Scene, entry: Entry) -> Bool {
  every mistake in entry.histories {
    every at in 0..mistake.copiers.size {
      if ledger.is_last_link(entry.histories, mistake.copiers[at]) {
        figure_of(scene, mistake.copiers[at].person) is some(copier)
          and figure_of(scene, history.link_at(mistake, at).person) is some(model)
          and lawn.is_in_front(copier.spot, copier.facing, model.spot)
      }
    }
  }
}

// Nobody seems to have copied through someone else.
spec fn shows_nobody_in_the_way(scene: Scene) -> Bool {
  every line in scene.sight_lines {
    every figure in scene.figures { not lawn.is_in_the_way(line.to, line.from, figure.spot) }
  }
}

// Each of a trace's histories is one that some learner really has.
proof fn trace_fits_the_lawn(app: App, trace: Trace) {
  require app.mode == :tracing(trace)

  spec entry = trace.entry()
  claim every mistake in entry.histories { fits_the_lawn(app.park, mistake, entry.count) }
  claim every person in entry.carriers { person >= group.teacher_count }

  if app.last_morning is some(morning) {
    prove every mistake in entry.histories {
      every person in entry.carriers {
        if has_mistake(app.park, morning, entry.count, person, mistake) {
          fits_the_lawn(app.park, mistake, entry.count) and person >= group.teacher_count
        }
      }
    } by {
      mistakes_fit_the_lawn(app.park, morning, entry.count, person, mistake)
    }
  }
}

// The teachers are left out, since they may have stood elsewhere each time that it was copied.
fn family_tree(app: App, entry: Entry) -> Scene {
  proved require every mistake in entry.histories { fits_the_lawn(app.park, mistake, entry.count) }
  proved require every person in entry.carriers { person >= group.teacher_count }
  claim shows_spread(result, entry, app.park.formation.spots)
  claim shows_how_they_faced(result, entry, app.park)
  claim shows_models_in_front(result, entry)
  claim shows_nobody_in_the_way(result)

  spots = app.park.formation.spots
  hops = entry.hops()
  prove every hop in hops { history.is_clear_line(hop.0, hop.1, spots) }
  Scene {
    figures: List.filled_by(
      group.size - group.teacher_count,
      at => traced_figure(app.park, entry, group.teacher_count + at),
    ),
    sight_lines: hops.map(((from, to)) => SightLine {
      from: spots[from],
      to: spots[to],
      color: palette.mistake,
    }),
    selected: entry.origin.person,
  }
}

fn traced_figure(park: Park, entry: Entry, person: Person) -> Figure {
  proved require every mistake in entry.histories { fits_the_lawn(park, mistake, entry.count) }
  claim result.person == person and result.spot == park.formation.spots[person]
  claim result.is_mistaken == entry.carriers.has(person)
  claim faces_as_they_did(result, entry, park)

  facing = entry.last_link(person)?.facing else routine.facing_before(park.routine, entry.count)
  figure = Figure { person, spot: park.formation.spots[person], facing, color: palette.faint }
  if not entry.carriers.has(person) { return figure }

  // Even in a turn, the head shows whom they could see as the move began.
  marked = Figure { ..figure, color: palette.mistake, is_mistaken: true }
  Figure { ..figures.making(marked, park.routine[entry.count].mistaken(), :holding), facing }
}
