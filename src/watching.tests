import ./lawn { Facing }
import ./viewer { Viewer, down, left, right, skip_morning, up }

test "a morning plays to its end, and after Enter the teachers can be moved again" {
  var viewer = Viewer()
  expect viewer.press(" ").contains("Move 1 of 13")
  expect viewer.wait(3s).contains("Move 2 of 13")
  expect viewer.wait(50s).contains("Morning 1, over")
  expect viewer.press("\r").contains("Before morning 2")
}

test "a paused morning stands still, and the arrows go through its moves" {
  var viewer = Viewer()
  screen = viewer.press("  {right}{right}{right}{left}")
  expect screen.contains("paused") and screen.contains("Move 3 of 13: Turn to the")
  expect viewer.wait(2s) == screen
  expect viewer.app.park.formation == Viewer().app.park.formation
}

test "skipping or replaying a morning doesn't change what's learned" {
  var skipper = Viewer(), watcher = Viewer()
  _ = skipper.press("r{skip_morning}")
  expect watcher.press(" +\rr").contains("Morning 1, double speed")
  _ = watcher.wait(1s)
  expect skipper.press(skip_morning) == watcher.press("\r{skip_morning}")
  expect skipper.app.last_morning == watcher.app.last_morning
}

test "up and down go through the people, and back to the whole group" {
  var viewer = Viewer()
  expect viewer.press("  {left}").contains("Leading: ")
  expect viewer.press(down).contains("Mei knows the routine by heart.")
  expect viewer.press(up).contains("Leading: ")
  expect viewer.press(up).contains("Lena copies ")
}

fn standing(person: Person, facing: Facing) -> List<Text> {
  head = match facing {
    :north => "▲"
    :east => "►"
    :south => "▼"
    :west => "◄"
  }

  [" {head} ", "/{group.name(person)[..1]}\\"]
}

test "on the screen, everyone stands still until their start, which is after their model's" {
  set_time_limit(120s)
  var viewer = Viewer(each(1, 2), mornings: 1)
  _ = viewer.press(" ")
  var has_moved = List.filled(routine.length, Set<Size>()), copies = 0
  while copy viewer.app.mode is :watching(playback) and playback.status is :playing {
    (screen, round, had_moved) = (viewer.look(), playback.round(), copy has_moved[playback.count])
    for person, performer in round.people {
      action = round.actions[person]
      is_as_before = screen.body_at(performer.spot) == standing(person, performer.facing)
      expect (screen.mark_at(performer.spot) == '?') == (action is none and playback.tick >= 4)
      if had_moved.has(person) { continue }

      expect is_as_before == (action?.cue.start != playback.tick)
      if is_as_before { continue }
      has_moved[playback.count].add(person)
      if action?.cue.source is some(:model(model)) {
        expect had_moved.has(model)
        copies += 1
      }
    }

    _ = viewer.wait(90ms)
  }

  expect copies > 50
}

test "on the screen, just the spots that someone can see are lit" {
  var viewer = Viewer(each(1, 2)), hidden = 0
  _ = viewer.press("  " + right.repeat(each(0, 4, 7, 10)))
  :watching(playback) = copy viewer.app.mode else panic("a morning is playing")
  (unlit, people) = (viewer.look(), playback.round().people)
  for eye in people {
    _ = viewer.press(down)
    screen = viewer.look()
    for spot in lawn.all_spots() {
      is_ahead = lawn.is_in_front(eye.spot, eye.facing, spot)
      is_hidden = people.any(body => lawn.is_in_the_way(eye.spot, spot, body.spot))
      expect (screen.ground_at(spot) != unlit.ground_at(spot))
        == (spot == eye.spot or (is_ahead and not is_hidden))
      if is_ahead and is_hidden { hidden += 1 }
    }
  }

  expect hidden > 0
}

test "each move's page says who is copying whom, and who first made their mistake" {
  var viewer = Viewer(each(1, 2), mornings: 1)
  count = each(4, 7, 10)
  _ = viewer.press("  " + right.repeat(count))
  round = copy viewer.last_morning()[count]
  for person, action in round.actions {
    text = viewer.press(down)
    expect text.contains("{group.name(person)} waits") == (action is none)
    done = action else continue
    if done.cue.source is :model(model) {
      is_misread = done.version is :wrong(_) and round.actions[model]?.version == :right
      verb = if is_misread { "follows" } else { "copies" }
      expect text.contains("{group.name(person)} {verb} {group.name(model)}")
    }

    expect text.contains("first made by") == (done.version is :wrong(_))
    if done.version is :wrong(mistake) {
      expect text.contains("first made by {group.name(mistake.origin.person)} on morning ")
    }
  }
}

test "the story, the sight lines and the chart keep time with the figures" {
  var app = App(1)
  app.begin_morning()
  while app.mode is :watching(playback) and playback.status is :playing {
    (page, round) = (describe(app, playback), playback.round())
    move = app.park.routine[playback.count]
    expect page.story == story.of_group(round, move, playback.tick)
    expect page.scene.sight_lines == figures.sight_lines(round, playback.tick, move is :turn(_))
    :memories(knowledge) = page.chart.grid else panic("it's a chart of memories")
    for person, performer in round.people {
      expect knowledge[person][playback.count] == performer.knowledge
    }

    app.advance()
  }
}

test "a teacher isn't hidden by a learner who steps the wrong way" {
  // Otto and Hana are neighbors in park 4, and they step toward each other in its fourth move.
  var viewer = Viewer(4, (80, each(23, 24)))
  text = viewer.press("  " + right.repeat(3))
  expect text.contains("<O>") and text.contains("<H>")
}

test "a morning that plays to its end stays there until Enter, however often Space is pressed" {
  var viewer = Viewer(9)
  _ = viewer.press(" ")
  screen = viewer.wait(60s)
  expect viewer.press(" ") == screen and viewer.press("  ") == screen
  expect viewer.heading() == "Morning 1, over"
  expect viewer.caption() == "Move 13 of 13: Knead the Cloud"
  expect viewer.words(down) == ["Mei knows the routine by heart."]
  expect viewer.heading() == "Morning 1, over"
  expect viewer.heading("\r") == "Before morning 2"
  expect viewer.words()[0]
    == "That morning had 46 waits and 10 wrong moves. The routine is 0% learned."
}

test "at the end of a replay, an arrow pauses it and moves no teacher, and Space plays on" {
  var viewer = Viewer(9, mornings: 1)
  _ = viewer.press("r")
  ending = viewer.wait(60s)
  expect viewer.heading(" {left}") == "Morning 1, paused"
  expect viewer.caption() == "Move 12 of 13: Turn to the pond"
  expect viewer.heading(" ") == "Morning 1"
  expect viewer.wait(10s) == ending and viewer.heading() == "Morning 1, over"
  expect viewer.heading("\r") == "Before morning 2" and viewer.place_of("Mei") == (3, 1)
}

test "when all are sure of a move, nobody leads, and the chart picks out whoever is chosen" {
  var viewer = Viewer(9, mornings: 8)
  expect viewer.words("  {left}") == ["Everyone starts together."]
  expect viewer.look().highlighted_names() == []
  expect viewer.words(down.repeat(4)) == ["Ada is sure of this move, and needs nobody."]
  expect viewer.look().highlighted_names() == ["Ada"]
}

test "the sun climbs as the morning goes on" {
  var viewer = Viewer(9)
  for (keys, row) in [("  {left}", 18), (right.repeat(6), 11), (right.repeat(6), 5)] {
    _ = viewer.press(keys)
    expect viewer.look().places_of('●') == [(58, row)]
  }
}
