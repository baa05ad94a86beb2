import ./forecast { Forecast }
import ./group
import ./lawn { Spot }
import ./viewer { Keystroke, Viewer, down, left, named, right, skip_morning, up }

test "the arrows move the chosen teacher" {
  var viewer = Viewer()
  expect viewer.press("").contains("Placing Mei")
  expect viewer.press("{left}{left}{down}{down}{up}\t\t{right}").contains("Placing Otto")
  expect viewer.app.park.formation.spots[..3]
    == [Spot { x: 0, y: 1 }, Spot { x: 4, y: 0 }, Spot { x: 7, y: 0 }]
}

test "the preview shows that nobody can follow teachers who are behind them" {
  var viewer = Viewer()
  screen = viewer.press("tt")
  expect screen.contains("faced the gate") and screen.contains("pond 12,")
  expect screen.contains("gate 0,") and screen.count("▼ ?") == 12
  expect not viewer.press(down.repeat(4)).contains("gate 0,")
}

test "a small terminal is told what's needed" {
  var viewer = Viewer(size: (48, 10))
  expect viewer.press("").contains("needs 49 columns and 19 rows")
}

test "the chart is shown from 69 columns" {
  columns = each(68, 69)
  var viewer = Viewer(size: (columns, 24))
  expect viewer.press("").contains("What they remember") == (columns == 69)
}

test "a short screen doesn't show a chart without its last learner" {
  var viewer = Viewer(size: (80, 20))
  screen = viewer.press("")
  expect screen.contains("Ada ") == screen.contains("Lena ")
}

test "on each screen and at each size, the chart has all of the learners or isn't there" {
  var viewer = Viewer()
  _ = viewer.press(each("", " ", skip_morning.repeat(2) + "m"))
  for columns in [49, 68, 69, 80, 120] {
    for rows in 19..=25 {
      viewer.session.resize((columns, rows))
      screen = viewer.press("")
      has_room = columns >= 69 and rows >= 21
      expect screen.contains("What they remember") == has_room
      for person in group.teacher_count..group.size {
        label = group.name(person).pad_end(5)
        expect "·▁▂▃▄▅▇!".char_list().any(mark => screen.contains("{label}{mark}")) == has_room
      }
    }
  }
}

test "a forecast's chart has all of the learners or isn't there" {
  (columns, rows) = (each(49, 68, 69, 80), each(19, 20, 21, 24))
  var viewer = Viewer(size: (columns, rows))
  screen = viewer.press("f")
  expect screen.starts_with("Forecast of morning 1 ")
  expect screen.contains("Lena +") == (columns >= 69 and rows >= 21)
}

test "a morning plays to its end, and after Enter the teachers can be moved again" {
  var viewer = Viewer()
  expect viewer.press(" ").contains("Move 1 of 13")
  expect viewer.wait(3s).contains("Move 2 of 13")
  expect viewer.wait(50s).contains("Morning 1, over")
  expect viewer.press("\r").contains("Before morning 2")
}

test "a paused morning stands still, and the arrows go through its moves" {
  var viewer = Viewer()
  screen = viewer.press("  {right}{right}{right}{left}")
  expect screen.contains("paused") and screen.contains("Move 3 of 13: Turn to the")
  expect viewer.wait(2s) == screen
  expect viewer.app.park.formation == Viewer().app.park.formation
}

test "skipping or replaying a morning doesn't change what's learned" {
  var skipper = Viewer(), watcher = Viewer()
  _ = skipper.press("r{skip_morning}")
  expect watcher.press(" +\rr").contains("Morning 1, double speed")
  _ = watcher.wait(1s)
  expect skipper.press(skip_morning) == watcher.press("\r{skip_morning}")
  expect skipper.app.last_morning == watcher.app.last_morning
}

test "up and down go through the people, and back to the whole group" {
  var viewer = Viewer()
  expect viewer.press("  {left}").contains("Leading: ")
  expect viewer.press(down).contains("Mei knows the routine by heart.")
  expect viewer.press(up).contains("Leading: ")
  expect viewer.press(up).contains("Lena copies ")
}

test "between mornings, the screen says how much has been learned" {
  var viewer = Viewer(1, mornings: 1)
  screen = viewer.press("")
  expect screen.contains("What they remember") and screen.contains("is 0% learned")
  screen_later = viewer.press(skip_morning.repeat(7))
  expect screen_later.contains("is {viewer.app.park.progress().right * 100 / 156}% learned")
  expect not screen_later.contains("is 0% learned")
}

// What the chart shows of move 8, for each of these learners.
fn eighth_move(edit viewer: Viewer, names: [Text]) -> List<Text> {
  screen = viewer.look()
  names.map(name => screen.chart_at(named(name), 7))
}

test "a wrong guess becomes a habit for those who copy it, and not for its maker" {
  var viewer = Viewer(1, mornings: 3)
  expect eighth_move(edit viewer, ["Dev", "Ivo", "Finn"]) == ["wrong", "wrong", "wrong"]
  for _ in 4..=12 {
    _ = viewer.press(skip_morning)
    expect eighth_move(edit viewer, ["Dev", "Ivo", "Finn"]) == ["habit", "habit", "wrong"]
  }

  expect viewer.open_trace(8, "Finn", 1).contains("First made by Finn on morning 1")
}

test "one right copy replaces a mistake that was never copied, however old it is" {
  var viewer = Viewer(1, mornings: 12)
  _ = viewer.press("\t{down}")
  expect viewer.press("  " + right.repeat(7) + down.repeat(9)).contains("Finn copies Noor.")
  _ = viewer.press("\r")
  expect eighth_move(edit viewer, ["Dev", "Ivo", "Finn"]) == ["habit", "habit", "▁"]
}

test "there's nothing to trace before the first morning" {
  var viewer = Viewer()
  screen = viewer.press("m")
  expect screen.contains("Before morning 1") and not screen.contains("m mistakes")
}

test "the screen names whoever first made each mistake" {
  var viewer = Viewer(each(1..=3), mornings: 4)
  expect viewer.press("").contains("r replay  m mistakes  q quit")
  mistakes = viewer.app.mistakes()
  var screen = viewer.press("m")
  for entry in mistakes {
    expect screen.contains("Move {entry.count + 1}: ")
    expect screen.contains(
      "First made by {group.name(entry.origin.person)} on morning {entry.origin.morning}"
    )
    screen = viewer.press(right)
  }

  expect screen.contains("Mistake 1 of {mistakes.size}")
  replayed = viewer.press("r")
  expect replayed.contains("Morning 4, paused")
    and replayed.contains("Move {mistakes[0].count + 1} of 13")
}

test "the morning waits while the help is open" {
  var viewer = Viewer()
  screen = viewer.press(" ")
  expect viewer.press("?").contains("change the speed")
  _ = viewer.wait(5s)
  expect viewer.press("?") == screen
  _ = viewer.press("?q")
  expect viewer.session.has_quit()
}

type Extent = Int where 0 <= it <= 110
type Gesture = press(Keystroke) | wait | resize(Extent, Extent)

test "whatever the viewer does, only teachers move, and only between mornings" (
  seed: Int,
  gestures: List<Gesture>,
) {
  set_time_limit(120s)
  var viewer = Viewer(seed)
  for gesture in gestures.first_items(25) {
    before = copy viewer.app
    match gesture {
      :press(stroke) => _ = viewer.press(stroke.keys)
      :wait => _ = viewer.wait(180ms)
      :resize(columns, rows) => viewer.session.resize((columns, rows / 3))
    }

    fixed_from = if before.mode is :arranging | :forecasting(_) { group.teacher_count } else { 0 }
    expect viewer.app.park.formation.spots[fixed_from..]
      == before.park.formation.spots[fixed_from..]
    if viewer.app.mode is :forecasting(shown) {
      expect shown
        == Forecast { ..Forecast(viewer.app.park, viewer.app.teacher), count: shown.count }
    }
  }
}
