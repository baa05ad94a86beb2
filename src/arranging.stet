// The first of the two screens between mornings, which previews how a new move would spread.
import ./app { App }
import ./between_mornings { Binding }
import ./chart { Chart }
import ./figures
import ./group
import ./lawn { Facing }
import ./page { Page }
import ./palette
import ./park { Park, has_learned_it_all }
import ./scene { Figure, Scene }

const bindings: List<Binding> = [
  Binding { key: :char('t'), action: App.turn_preview },
  Binding { key: :char('f'), action: App.open_forecast },
  Binding { key: :char('r'), action: App.replay },
  Binding { key: :char('m'), action: App.trace_mistakes },
]

pub fn handle_keys(edit app: App) { between_mornings.handle_keys(edit app, bindings) }

pub fn describe(app: App) -> Page {
  claim result.story.has("Everyone knows the whole routine by heart.")
    == (app.last_morning is not none and has_learned_it_all(app.park))

  reaches = Facing.all.map(facing => "{facing.landmark} {reach(app.park, facing)}").join(", ")
  var keys = between_mornings.key_hints + [("t", "turn"), ("f", "forecast")]
  if app.last_morning is not none { keys.push(("r", "replay")) }
  if not app.mistakes().is_empty() { keys.push(("m", "mistakes")) }

  Page {
    heading: "Before morning {app.park.mornings_done + 1}",
    caption: between_mornings.caption(
      app,
      "If everyone faced the {app.preview.landmark}, a new move would spread like this.",
    ),
    scene: preview(app),
    chart: Chart(app.park),
    story: [
      how_it_stands(app),
      "Learners that a new move would reach: {reaches}.",
      advice(app.park),
    ],
    keys,
  }
}

fn how_it_stands(app: App) -> Text {
  morning = app.last_morning
    else return "Mei, Noor and Otto know the routine by heart. The rest copy whoever they see."

  progress = app.park.progress()
  if progress.right == park.moves_to_learn { return "Everyone knows the whole routine by heart." }
  if progress.right + progress.wrong == park.moves_to_learn {
    return "Everyone is sure of the whole routine, mistakes and all."
  }

  waits = morning.sum(round => round.actions.count(action => action is none))
  mistakes = morning.sum(round => round.actions.count(action => action?.version is some(:wrong(_))))
  "That morning had {waits.with_noun("wait", "waits")} and "
    + "{mistakes.with_noun("wrong move", "wrong moves")}. "
    + "The routine is {100 * progress.right / park.moves_to_learn}% learned."
}

fn advice(park: Park) -> Text {
  if park.progress().wrong == 0 { return "" }
  "Some mistakes have become habits. A teacher close in front can wear them down."
}

// How many learners would get a move from a teacher, at first or second hand.
fn reach(park: Park, facing: Facing) -> Int {
  park.preview(facing).actions[group.teacher_count..].count(action => action is not none)
}

fn preview(app: App) -> Scene {
  round = app.park.preview(app.preview)
  standing = List.filled_by(group.size, person => Figure {
    person,
    spot: round.people[person].spot,
    facing: app.preview,
    color: palette.hesitation(round.actions[person]?.cue.start).color,
    is_waiting: round.actions[person] is none,
  })

  Scene { figures: standing, sight_lines: figures.whole_sight_lines(round), selected: app.teacher }
}
