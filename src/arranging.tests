import random
import ./lawn { Spot }
import ./routine
import ./viewer { Screen, Viewer, down, left, right, skip_morning, sure_of_a_mistake, up }

test "the arrows move the chosen teacher" {
  var viewer = Viewer()
  expect viewer.press("").contains("Placing Mei")
  expect viewer.press("{left}{left}{down}{down}{up}\t\t{right}").contains("Placing Otto")
  expect viewer.app.park.formation.spots[..3]
    == [Spot { x: 0, y: 1 }, Spot { x: 4, y: 0 }, Spot { x: 7, y: 0 }]
}

test "the preview shows that nobody can follow teachers who are behind them" {
  var viewer = Viewer()
  screen = viewer.press("tt")
  expect screen.contains("faced the gate") and screen.contains("pond 12,")
  expect screen.contains("gate 0,") and screen.count("▼ ?") == 12
  expect not viewer.press(down.repeat(4)).contains("gate 0,")
}

test "the preview shows who could follow whom, whatever the learners have come to know" {
  var app = App(each(1, 2))
  for _ in 0..each(0..4) { app.turn_preview() }
  (scene, round) = (preview(app), app.park.preview(app.preview))
  var lines = List<(Spot, Spot)>()
  for person, performer in round.people {
    expect performer.spot == app.park.formation.spots[person] and performer.facing == app.preview
    expect scene.figures[person].is_waiting == (round.actions[person] is none)
    if round.actions[person]?.cue.source is some(:model(model)) {
      lines.push((round.people[model].spot, performer.spot))
    }
  }

  expect scene.sight_lines.map(line => (line.from, line.to)) == lines
  for _ in 0..6 { app.begin_morning() }
  expect preview(app) == scene
}

test "between mornings, the screen says how much has been learned" {
  var viewer = Viewer(1, mornings: 1)
  screen = viewer.press("")
  expect screen.contains("What they remember") and screen.contains("is 0% learned")
  screen_later = viewer.press(skip_morning.repeat(7))
  expect screen_later.contains("is {viewer.app.park.progress().right * 100 / 156}% learned")
  expect not screen_later.contains("is 0% learned")
}

test "a group that's sure of a mistake isn't said to know the routine by heart" {
  var viewer = sure_of_a_mistake()
  text = viewer.press("")
  expect text.contains("Everyone is sure of the whole routine, mistakes and all.")
  expect not text.contains("by heart")
}

// Takes each teacher a few paces at random, and then skips through a morning.
fn wander(edit app: App, edit rng: random.Rng) {
  for _ in 0..group.teacher_count {
    app.next_teacher()
    for _ in 0..4 { app.move_teacher(Facing.all[rng.below(4)]) }
  }

  app.begin_morning()
  app.leave_screen()
}

// How many of the chart's 156 cells have this mark.
fn count_marks(screen: Screen, mark: Str) -> Int {
  var total = 0
  for learner in group.teacher_count..group.size {
    for count in 0..routine.length {
      if screen.chart_at(learner, count) == mark { total += 1 }
    }
  }

  total
}

test "after each morning until the routine is learned, the words agree with the chart" {
  set_time_limit(120s)
  var viewer = Viewer(each(25, 28)), rng = random.new(1), stages = List<(Int, Int)>()
  while stages.last() != (156, 0) {
    expect stages.size < 100
    wander(edit viewer.app, edit rng)
    (text, screen) = (viewer.press(""), viewer.look())
    (learned, habits) = (count_marks(screen, "▇"), count_marks(screen, "habit"))
    stages.push((learned, habits))

    expect text.contains("Everyone knows the whole routine by heart.") == (learned == 156)
    expect text.contains("mistakes and all.") == (habits > 0 and learned + habits == 156)
    expect text.contains("Some mistakes have become habits.") == (habits > 0)

    actions = viewer.last_morning().flat_map(round => round.actions)
    waits = actions.count(action => action is none).with_noun("wait", "waits")
    slips = actions
      .count(action => action?.version is some(:wrong(_)))
      .with_noun("wrong move", "wrong moves")
    report = "That morning had {waits} and {slips}. The routine is {100 * learned / 156}% learned."
    expect text.contains(report) == (learned + habits < 156)
  }

  expect viewer.app.mistakes().is_empty()

  // The near misses all came up: one hazy move left, one wrong habit left, and one of each.
  expect Set.of(stages).has_all(Set.of([(155, 0), (155, 1), (154, 1)]))
}
