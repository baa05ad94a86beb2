import ./lawn { Spot }
import ./playback { Playback }
import ./scene { Figure }
import ./viewer { Viewer, down, left, named, right, skip_morning, sure_of_a_mistake }
import ./watching

fn Viewer.facing_of(edit self, name: Str) -> Facing {
  @look().facing_of(named(name), @spot_of(name))
}

// The teachers who have a » beside their heads, wherever a step has taken them.
fn Viewer.picked_out(edit self) -> Text {
  screen = @look()
  ["Mei", "Noor", "Otto"]
    .filter(name => {
      screen.is_picked_out(@spot_of(name), screen.shift_of(named(name), @spot_of(name)))
    })
    .join(", ")
}

fn Viewer.shown(self) -> Forecast {
  :forecasting(shown) = @app.mode else panic("the forecast isn't open")
  shown
}

// Whoever is at the other end of the dotted line that leads to this learner.
fn Viewer.model_of(self, name: Str) -> Text {
  line = describe(@app, @shown()).scene.sight_lines.first_where(line => line.to == @spot_of(name))
    else panic("{name} copies nobody")
  group.name(@app.park.formation.spots.find(line.from) else panic("a line starts at someone"))
}

test "a forecast opens on the first trouble, and says who is stuck" {
  var viewer = Viewer(9, mornings: 8)
  screen = viewer.press("f")
  expect screen.starts_with("Forecast of morning 9 ") and screen.contains("Hana ▇▇▇??!!!+▇▇+▇")
  expect viewer.caption() == "Placing Mei. Move 4 of 13: Ebb Backward"
  expect viewer.marked_with('?') == "Finn, Hana, Ivo, Kit"
  expect viewer.words() == [
    "If nobody slips: 2 helped, 46 waiting, 12 wrong, 96 known.",
    "With Mei on the best spot: 23 helped.",
  ]

  expect viewer.caption("...").contains("Move 7 of 13")
  expect viewer.words()[2..] == ["Lost at a turn: Finn, Hana, Ivo, Kit"]
  expect ["Finn", "Hana", "Ivo", "Kit"].map(name => viewer.facing_of(name))
    == [:east, :north, :east, :east]
  expect viewer.caption(",".repeat(7)).contains("Move 13 of 13")
  expect viewer.caption(".").contains("Move 1 of 13")
}

test "the forecast follows a teacher at once, and they stay where they were put" {
  var viewer = Viewer(9, mornings: 8)
  _ = viewer.press("f")
  expect viewer.picked_out() == "Mei"
  expect viewer.words("\t\t{right}")[0]
    == "If nobody slips: 7 helped, 41 waiting, 12 wrong, 96 known."
  expect viewer.place_of("Otto") == (8, 1)
  expect viewer.words(right)[0] == "If nobody slips: 18 helped, 29 waiting, 13 wrong, 96 known."
  expect viewer.caption() == "Placing Otto. Move 4 of 13: Ebb Backward"
  expect viewer.picked_out() == "Otto"
  expect viewer.press("\x1b").starts_with("Before morning 9 ") and viewer.place_of("Otto") == (9, 1)
}

test "b puts the teacher on the best spot, and the same move still shows" {
  var viewer = Viewer(9, mornings: 8)
  _ = viewer.press("f")
  expect viewer.words("b")
    == ["If nobody slips: 23 helped, 26 waiting, 11 wrong, 96 known.", "Mei is on a best spot."]
  expect viewer.place_of("Mei") == (9, 4) and viewer.caption().contains("Move 4 of 13")
  expect ["Ivo", "Kit", "Finn", "Hana"].map(name => viewer.model_of(name))
    == ["Mei", "Mei", "Ivo", "Ivo"]
}

test "b leaves a teacher whose spot ties, and a morning with no slips goes as forecast" {
  var viewer = Viewer(9, mornings: 8)
  _ = viewer.press("f")
  expect viewer.words("b\t")[1] == "With Noor on the best spot: 38 helped."
  expect viewer.words("b")[0].contains(" 38 helped") and viewer.place_of("Noor") == (5, 5)
  words = viewer.words(right + right)
  expect words[0].contains(" 38 helped") and words[1] == "Noor is on a best spot."
  expect viewer.words("b") == words and viewer.place_of("Noor") == (7, 5)
  expect viewer.words("{left}{left}\tb")[0]
    == "If nobody slips: 46 helped, 10 waiting, 4 wrong, 96 known."
  expect viewer.place_of("Otto") == (1, 5)

  expected = viewer.shown().morning
  expect viewer.press(" ").starts_with("Morning 9 ")
  for count, real in viewer.last_morning() {
    expect real.actions == expected[count].actions
    expect real.people.map(person => person.facing)
      == expected[count].people.map(person => person.facing)
  }

  expect viewer.wait(60s).starts_with("Morning 9, over ")
  screen = viewer.press("\r")
  expect screen.starts_with("Before morning 10 ")
  expect screen.contains("That morning had 10 waits and 4 wrong moves. The routine is 62% learned.")
}

test "b breaks a tie by the wrong moves, and then by the row" {
  (seed, mornings, totals) = each((15, 6, " 24 helped"), (5, 0, " 130 helped"))
  var viewer = Viewer(seed, mornings: mornings)
  _ = viewer.press("f")
  expect viewer.words("b")[0].contains(totals) and viewer.place_of("Mei") == (9, 4)
}

test "the best spots teach park 2 the whole routine in eight mornings" {
  var viewer = Viewer(2)
  expect viewer.press("fb\tb\tb\t{skip_morning}".repeat(8))
    .contains("Everyone knows the whole routine by heart.")
  expect viewer.caption("f").starts_with("Placing Mei. Move 1 of 13")
  expect viewer.words()
    == ["If nobody slips: 0 helped, 0 waiting, 0 wrong, 156 known.", "Mei is on a best spot."]
}

test "a real slip can spoil a forecast, but a forecast changes nothing" {
  var viewer = Viewer(9)
  _ = viewer.press("f")
  expect viewer.words()[0] == "If nobody slips: 108 helped, 48 waiting, 0 wrong, 0 known."
  for _ in 0..13 {
    if viewer.caption(".").contains("Move 7 of 13") { break }
  }

  expect viewer.facing_of("Hana") == :south and viewer.marked_with('?').contains("Hana")

  expect viewer.press("  " + right.repeat(5) + down.repeat(11))
    .contains("goes by a hazy memory.\nMistake: Turn to the pond, first made by Hana on morning 1")
  expect viewer.press(right).contains("Hana copies Gus.") and viewer.facing_of("Hana") == :north

  var other = Viewer(9, mornings: 1)
  expect viewer.press("\r") == other.press("") and other.app.mistakes().size == 4
  for keys in ["m", right, right, right, "m" + skip_morning.repeat(2)] {
    expect viewer.press(keys) == other.press(keys)
  }

  expect viewer.app.last_morning == other.app.last_morning
}

test "each move is drawn as a morning would show it, with heads as they were when it began" {
  var viewer = Viewer(each(1, 9), mornings: 8)
  _ = viewer.press("f")
  for _ in 0..routine.length {
    _ = viewer.press(".")
    shown = viewer.shown()
    (screen, page) = (viewer.look(), describe(viewer.app, shown))
    playback = Playback.paused_at(shown.morning, shown.count)
    held = watching.describe(viewer.app, playback).scene
    for person, performer in playback.round().people {
      expect page.scene.figures[person]
        == Figure { ..held.figures[person], facing: performer.facing }
      expect screen.facing_of(person, performer.spot) == performer.facing
    }

    // No line fades, since nobody has turned yet.
    expect page.scene.sight_lines == figures.sight_lines(playback.round(), playback.tick)
    expect screen.dots().is_empty() == held.sight_lines.is_empty()
    expect screen.highlighted_moves() == [shown.count]
  }
}

test "the learners who are lost are those who face otherwise than the teachers" {
  var viewer = Viewer(each(1, 9), mornings: each(0, 8))
  _ = viewer.press("f")
  learners = List.filled_by(12, at => group.name(at + group.teacher_count))
  for _ in 0..routine.length {
    words = viewer.words(".")
    lost = learners.filter(name => viewer.facing_of(name) != viewer.facing_of("Mei"))
    expect words.size <= 3
    expect words.get(2)
      == if lost.is_empty() { none } else { some("Lost at a turn: {lost.join(", ")}") }
  }
}

test "a forecast opens on the chart's first column that has a ? or a !" {
  // In the last of these, nobody waits.
  var viewers = [Viewer(27), Viewer(27, mornings: 3), sure_of_a_mistake()]
  var first_marks = Set<Text>()
  for edit viewer in viewers {
    _ = viewer.press("f")
    screen = viewer.look()
    for count in 0..routine.length {
      marks = List
        .filled_by(12, at => screen.chart_at(at + group.teacher_count, count))
        .filter(mark => mark != "+" and mark != "▇")
      expect screen.highlighted_moves().has(count) == not marks.is_empty()
      if marks.is_empty() { continue }
      first_marks.add(Set.of(marks).keys().sorted().join(" and "))
      break
    }
  }

  // Either kind of trouble is enough.
  expect first_marks.has("?") and first_marks.has("wrong")
}
