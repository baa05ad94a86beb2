// u sends the chosen teacher back to where they last stood.
import ./group { Person }
import ./viewer { Keystroke, Viewer, down, left, right, skip_morning }

// These leave Mei chosen in park 9, with Noor on her spot.
const taking_meis_spot = "{left}\t{left}{left}\t\t"
const refusal = "Mei can't go back: Noor is on that spot."

// Where Mei is after these keys.
fn Viewer.mei(edit self, keys: Str = "") -> (Int, Int) {
  _ = @press(keys)
  @place_of("Mei")
}

test "before any morning, u goes back to the start, and the preview follows" {
  var viewer = Viewer(9)
  at_first = viewer.press("t")
  expect viewer.mei("{down}{down}{right}") == (6, 4)
  expect viewer.press("u") == at_first and viewer.mei() == (3, 1)
  expect viewer.caption().starts_with("Placing Mei. If everyone faced the sunrise")
  expect viewer.words()
    .has("Learners that a new move would reach: pond 12, sunrise 8, gate 0, pines 8.")
}

test "u takes back b, the forecast follows on the same move, and a second u does nothing" {
  var viewer = Viewer(9, mornings: 8)
  expect viewer.mei("fb.") == (9, 4) and viewer.caption().contains("Move 5 of 13")
  expect viewer.mei("u") == (3, 1) and viewer.caption().starts_with("Placing Mei. Move 5 of 13")
  expect viewer.words() == [
    "If nobody slips: 2 helped, 46 waiting, 12 wrong, 96 known.",
    "With Mei on the best spot: 23 helped.",
  ]

  screen = viewer.press("")
  expect viewer.press("u") == screen
}

test "u leaves the other teachers where they were put" {
  var viewer = Viewer(9, mornings: 8)
  expect viewer.mei("fb\tb\tb\tu") == (3, 1)
  expect viewer.place_of("Noor") == (5, 5) and viewer.place_of("Otto") == (1, 5)
  expect viewer.words()[0] == "If nobody slips: 22 helped, 29 waiting, 9 wrong, 96 known."
}

test "a morning changes the spot, watched or skipped, and a replay or a forecast doesn't" {
  var viewer = Viewer(9)
  _ = viewer.press("{left}{left}" + each(" ", "f "))
  if each(true, false) { expect viewer.wait(60s).starts_with("Morning 1, over ") }
  expect viewer.heading("\r") == "Before morning 2"
  expect viewer.mei("{down}{down}") == (1, 3)
  expect viewer.mei("r\rffu") == (1, 1)
}

test "u does nothing in a replay, a trace or the help" {
  var viewer = Viewer(9, mornings: 8)
  expect viewer.mei(down) == (3, 2)
  for (open, close) in [("r", "\r"), ("m", "m"), ("?", "?"), ("f?", "?f")] {
    screen = viewer.press(open)
    expect viewer.press("u") == screen and viewer.mei(close) == (3, 2)
  }

  expect viewer.mei("u") == (3, 1)
}

test "trying the best spot and taking it back changes no morning, chart or trace" {
  var viewer = Viewer(9), other = Viewer(9, mornings: 9)
  screen = viewer.press("fbu{skip_morning}".repeat(9))
  expect screen.contains(
    "That morning had 46 waits and 12 wrong moves. The routine is 62% learned."
  )
  expect screen == other.press("") and viewer.press("m") == other.press("m")
  for _ in other.app.mistakes() { expect viewer.press(right) == other.press(right) }
  expect viewer.app.last_morning == other.app.last_morning
}

test "u moves nobody while another teacher has the spot, and works once they leave" {
  var viewer = Viewer(9)
  screen = viewer.press(each("", "f") + taking_meis_spot)
  expect viewer.mei() == (2, 1) and viewer.place_of("Noor") == (3, 1)
  refused = screen.replace(viewer.caption(), refusal)
  expect viewer.press("u") == refused
  expect viewer.mei("\tu\t\t") == (2, 1) and viewer.place_of("Noor") == (5, 1)
  expect viewer.mei("u") == (3, 1)
}

test "u says who has the spot, and says nothing to a teacher who goes back or is back" {
  var viewer = Viewer(9)
  expect viewer.caption("{taking_meis_spot}u") == refusal and viewer.mei() == (2, 1)
  expect viewer.caption("\t").starts_with("Placing Noor.")
  expect viewer.caption("u").starts_with("Placing Noor.") and viewer.place_of("Noor") == (5, 1)
  expect viewer.caption("\t\tu").starts_with("Placing Mei.") and viewer.mei() == (3, 1)
  expect viewer.caption("u").starts_with("Placing Mei.")
}

test "u says who has the spot in a forecast too, which stays as it was" {
  var viewer = Viewer(9)
  expect viewer.caption("{taking_meis_spot}fu") == refusal
  expect viewer.words()[0] == "If nobody slips: 108 helped, 48 waiting, 0 wrong, 0 known."
  expect viewer.caption(".") == "Placing Mei. Move 5 of 13: Hail the Ferry"
}

fn refusal_of(teacher: Person, other: Person) -> Text {
  "{group.name(teacher)} can't go back: {group.name(other)} is on that spot."
}

test "whoever takes whose spot, u names them both" {
  var viewer = Viewer(9, mornings: each(0, 1))
  (teacher, tabs) = (each(0..3), each(1, 2))
  (other, spot) = ((teacher + tabs) % 3, viewer.spot_of(group.name(teacher)))
  _ = viewer.press(each("", "f") + "\t".repeat(teacher) + down + "\t".repeat(tabs))
  while viewer.spot_of(group.name(other)) != spot {
    _ = viewer.press(if other < teacher { right } else { left })
  }

  expect viewer.caption("\t".repeat(3 - tabs) + "u") == refusal_of(teacher, other)
}

test "two teachers who have swapped spots can go back once one steps aside" {
  var viewer = Viewer(9)
  _ = viewer.press("{left}\t{left}{left}\t\t{right}{right}")
  expect viewer.mei("u\tu") == (5, 1) and viewer.place_of("Noor") == (3, 1)
  expect viewer.mei("{left}\t\tu\tu") == (3, 1) and viewer.place_of("Noor") == (5, 1)
}

test "after any keys, u goes to the spot of the last morning or says why not, and does no more" (
  seed: Int,
  strokes: List<Keystroke>,
) {
  set_time_limit(120s)
  var viewer = Viewer(seed)
  var stood = copy viewer.app.park.formation.spots
  for stroke in strokes.first_items(25) {
    mornings = viewer.app.park.mornings_done
    screen = viewer.press(stroke.keys)
    app = viewer.app
    if app.park.mornings_done > mornings { stood = app.park.formation.spots }

    // It's pressed in a copy, so that the viewer's own moves add up.
    var trial = viewer.twin()
    after = trial.press("u")
    var expected = copy app.park.formation.spots, caption = viewer.caption()
    if screen.contains("Placing ") {
      match expected.find(stood[app.teacher]) {
        none => expected[app.teacher] = stood[app.teacher]
        some(other) if other != app.teacher => caption = refusal_of(app.teacher, other)
        else => {}
      }
    }

    expect trial.app.park.formation.spots == expected
    expect trial.top_row() == viewer.top_row() and trial.caption() == caption
    if expected == app.park.formation.spots {
      expect after == screen.replace(viewer.caption(), caption)
    }
  }
}
