import ./lawn { Spot }
import ./playback { Playback }
import ./scene { Figure }
import ./viewer { Viewer, chest, down, named, right }
import ./watching

// Skips through some mornings, and then opens the forecast.
fn forecast_after(seed: Int, mornings: Size) -> Viewer {
  var viewer = Viewer(seed)
  _ = viewer.press(" \r".repeat(mornings) + "f")
  viewer
}

// The sentences under the park, after these keys.
fn Viewer.words(edit self, keys: Str = "") -> List<Text> {
  @press(keys).lines()[20..23].filter(line => not line.is_blank()).map(line => "{line}")
}

fn Viewer.caption(edit self, keys: Str = "") -> Text { @press(keys).lines()[1] }

fn Viewer.spot_of(self, name: Str) -> Spot { @app.park.formation.spots[named(name)] }

fn Viewer.facing_of(edit self, name: Str) -> Facing {
  @look().facing_of(named(name), @spot_of(name))
}

// Those who have a ? beside their heads.
fn Viewer.waiting(edit self) -> Text {
  screen = @look()
  List
    .filled_by(group.size, person => group.name(person))
    .filter(name => screen.mark_at(@spot_of(name)) == '?')
    .join(", ")
}

// The teachers who have a » beside their heads, wherever a step has taken them.
fn Viewer.picked_out(edit self) -> Text {
  (screen, lines) = (@look(), @press("").lines().map(line => line.char_list()))
  ["Mei", "Noor", "Otto"]
    .filter(name => {
      (column, row) = chest(@spot_of(name))
      (across, below) = screen.shift_of(named(name), @spot_of(name))
      lines[row + below - 1][column + across - 2] == '»'
    })
    .join(", ")
}

test "a forecast opens on the first trouble, and says who is stuck" {
  var viewer = forecast_after(9, 8)
  screen = viewer.press("")
  expect screen.starts_with("Forecast of morning 9 ") and screen.contains("Hana ▇▇▇??!!!+▇▇+▇")
  expect viewer.caption() == "Placing Mei. Move 4 of 13: Ebb Backward"
  expect viewer.waiting() == "Finn, Hana, Ivo, Kit"
  expect viewer.words() == ["If nobody slips: 2 helped, 46 waiting, 12 wrong, 96 known."]

  expect viewer.caption("...").contains("Move 7 of 13")
  expect viewer.words()[1..] == ["Lost at a turn: Finn, Hana, Ivo, Kit"]
  expect ["Finn", "Hana", "Ivo", "Kit"].map(name => viewer.facing_of(name))
    == [:east, :north, :east, :east]
  expect viewer.caption(",".repeat(7)).contains("Move 13 of 13")
  expect viewer.caption(".").contains("Move 1 of 13")
}

test "the forecast follows a teacher at once, and they stay where they were put" {
  var viewer = forecast_after(9, 8)
  expect viewer.picked_out() == "Mei"
  expect viewer.words("\t\t{right}")[0]
    == "If nobody slips: 7 helped, 41 waiting, 12 wrong, 96 known."
  expect viewer.spot_of("Otto").x == 7
  expect viewer.words(right)[0] == "If nobody slips: 18 helped, 29 waiting, 13 wrong, 96 known."
  expect viewer.caption() == "Placing Otto. Move 4 of 13: Ebb Backward"
  expect viewer.picked_out() == "Otto"
  expect viewer.press("\x1b").starts_with("Before morning 9 ") and viewer.spot_of("Otto").x == 8
}

test "a real slip can spoil a forecast, but a forecast changes nothing" {
  var viewer = forecast_after(9, 0)
  expect viewer.words()[0] == "If nobody slips: 108 helped, 48 waiting, 0 wrong, 0 known."
  for _ in 0..13 {
    if viewer.caption(".").contains("Move 7 of 13") { break }
  }

  expect viewer.facing_of("Hana") == :south and viewer.waiting().contains("Hana")

  expect viewer.press("  " + right.repeat(5) + down.repeat(11))
    .contains("goes by a hazy memory.\nMistake: Turn to the pond, first made by Hana on morning 1")
  expect viewer.press(right).contains("Hana copies Gus.") and viewer.facing_of("Hana") == :north

  var other = Viewer(9)
  expect viewer.press("\r") == other.press(" \r") and other.app.mistakes().size == 4
  for keys in ["m", right, right, right, "m \r \r"] {
    expect viewer.press(keys) == other.press(keys)
  }

  expect viewer.app.last_morning == other.app.last_morning
}

test "each move is drawn as a morning would show it, with heads as they were when it began" {
  var viewer = forecast_after(each(1, 9), 8)
  for _ in 0..routine.length {
    _ = viewer.press(".")
    :forecasting(shown) = copy viewer.app.mode else panic("the forecast is open")
    (screen, page) = (viewer.look(), describe(viewer.app, shown))
    var playback = Playback(shown.morning)
    playback.is_paused = true
    playback.jump(shown.count)
    held = watching.describe(viewer.app, playback).scene
    for person, performer in playback.round().people {
      expect page.scene.figures[person]
        == Figure { ..held.figures[person], facing: performer.facing }
      expect screen.facing_of(person, performer.spot) == performer.facing
    }

    // No line fades, since nobody has turned yet.
    expect page.scene.threads == figures.sight_lines(playback.round(), playback.tick)
    expect screen.dots().is_empty() == held.threads.is_empty()
    expect screen.highlighted_moves() == [shown.count]
  }
}
