test "the preview shows who could follow whom, whatever the learners have come to know" {
  var app = App(each(1, 2))
  for _ in 0..each(0..4) { app.turn_preview() }
  (scene, round) = (preview(app), app.park.preview(app.preview))
  var lines = List<(lawn.Spot, lawn.Spot)>()
  for person, performer in round.people {
    expect performer.spot == app.park.formation.spots[person] and performer.facing == app.preview
    expect scene.figures[person].is_waiting == (round.actions[person] is none)
    if round.actions[person]?.cue.source is some(:model(model)) {
      lines.push((round.people[model].spot, performer.spot))
    }
  }

  expect scene.threads.map(thread => (thread.from, thread.to)) == lines
  for _ in 0..6 { app.begin_morning() }
  expect preview(app) == scene
}
