// The screen that shows how the next morning would go if nobody slipped.
import ./app { App }
import ./between_mornings { Binding }
import ./chart
import ./figures
import ./forecast { Forecast }
import ./group
import ./lawn { Facing }
import ./page { Page }
import ./round { Round }
import ./routine
import ./scene { Scene }
import ./story

const bindings: List<Binding> = [
  Binding { key: :char('b'), action: App.take_best_spot },
  Binding { key: :char(','), action: App.browse_forecast(_, -1) },
  Binding { key: :char('.'), action: App.browse_forecast(_, 1) },
  Binding { key: :char('f'), action: App.leave_screen },
  Binding { key: :enter, action: App.leave_screen },
  Binding { key: :escape, action: App.leave_screen },
]

pub fn handle_keys(edit app: App) { between_mornings.handle_keys(edit app, bindings) }

pub fn describe(app: App, shown: Forecast) -> Page {
  claim result.scene.figures.size == group.size and result.scene.selected == app.teacher
  claim every person in 0..group.size {
    figures.shows_still(result.scene.figures[person], shown.morning[shown.count], person)
  }

  claim figures.shows_all_copying(result.scene.sight_lines, shown.morning[shown.count])
  claim result.chart.count == shown.count
  claim result.chart.grid is :outcomes(marks) and every learner in group.teacher_count..group.size {
    every count in 0..routine.length {
      forecast.has_outcome(shown.morning[count], learner, marks[learner][count])
    }
  }

  name = group.name(app.teacher)
  round = shown.morning[shown.count]
  move = app.park.routine[shown.count]
  totals = forecast.totals(shown.morning)
  var sentences: List<Text> = [
    "If nobody slips: {totals.helped} helped, {totals.waiting} waiting, {totals.wrong} wrong, "
      + "{totals.known} known.",
    if shown.best.totals.helped > totals.helped {
      "With {name} on the best spot: {shown.best.totals.helped} helped."
    } else {
      "{name} is on a best spot."
    },
  ]

  lost = facing_otherwise(round, routine.facing_before(app.park.routine, shown.count))
  if not lost.is_empty() { sentences.push("Lost at a turn: {story.list_names(lost)}") }

  Page {
    heading: "Forecast of morning {round.morning}",
    caption: between_mornings.caption(
      app,
      "Move {shown.count + 1} of {routine.length}: {move.title()}",
    ),
    scene: Scene {
      figures: List.filled_by(group.size, person => figures.still(round, move, person)),
      sight_lines: figures.whole_sight_lines(round),
      selected: app.teacher,
    },
    chart: chart.of_forecast(app.park.routine, shown.morning, shown.count),
    story: sentences,
    keys: between_mornings.key_hints
      + [("b", "best spot"), ("u", "undo"), (", .", "moves"), ("f", "back")],
  }
}

// The learners who begin a round facing any other way than this.
fn facing_otherwise(round: Round, facing: Facing) -> List<Size> {
  var found = List<Size>()
  for learner in group.teacher_count..group.size {
    if round.people[learner].facing != facing { found.push(learner) }
  }

  found
}
