import ./forecast { Forecast }
import ./group
import ./viewer { Keystroke, Viewer, skip_morning }

test "a small terminal is told what's needed" {
  var viewer = Viewer(size: (48, 10))
  expect viewer.press("").contains("needs 49 columns and 19 rows")
}

test "the lawn is shown from 49 by 19" {
  var too_short = Viewer(9, (80, 18)), smallest = Viewer(9, (49, 19))
  expect too_short.press("").trim() == "The park needs 49 columns and 19 rows. q quits."
  expect smallest.heading() == "Before morning 1"
  expect smallest.press("").contains(" pond ") and smallest.press("").contains(" gate ")
}

test "the top row has the title and the park's number from 80 columns" {
  (columns, title) = each((79, ""), (80, "Follow Whoever You Can See · park 9 "))
  var viewer = Viewer(9, (columns, 24))
  expect viewer.top_row().words().list().join(" ") == "Before morning 1 {title}? help"
}

test "the chart is shown from 69 columns" {
  columns = each(68, 69)
  var viewer = Viewer(size: (columns, 24))
  expect viewer.press("").contains("What they remember") == (columns == 69)
}

test "a short screen doesn't show a chart without its last learner" {
  var viewer = Viewer(size: (80, 20))
  screen = viewer.press("")
  expect screen.contains("Ada ") == screen.contains("Lena ")
}

test "on each screen and at each size, the chart has all of the learners or isn't there" {
  var viewer = Viewer()
  _ = viewer.press(each("", " ", skip_morning.repeat(2) + "m"))
  for columns in [49, 68, 69, 80, 120] {
    for rows in 19..=25 {
      viewer.session.resize((columns, rows))
      screen = viewer.press("")
      has_room = columns >= 69 and rows >= 21
      expect screen.contains("What they remember") == has_room
      for person in group.teacher_count..group.size {
        label = group.name(person).pad_end(5)
        expect "·▁▂▃▄▅▇!".char_list().any(mark => screen.contains("{label}{mark}")) == has_room
      }
    }
  }
}

test "a forecast's chart has all of the learners or isn't there" {
  (columns, rows) = (each(49, 68, 69, 80), each(19, 20, 21, 24))
  var viewer = Viewer(size: (columns, rows))
  screen = viewer.press("f")
  expect screen.starts_with("Forecast of morning 1 ")
  expect screen.contains("Lena +") == (columns >= 69 and rows >= 21)
}

test "the morning waits while the help is open" {
  var viewer = Viewer()
  screen = viewer.press(" ")
  expect viewer.press("?").contains("change the speed")
  _ = viewer.wait(5s)
  expect viewer.press("?") == screen
  _ = viewer.press("?q")
  expect viewer.session.has_quit()
}

type Extent = Int where 0 <= it <= 110
type Gesture = press(Keystroke) | wait | resize(Extent, Extent)

test "whatever the viewer does, only teachers move, and only between mornings" (
  seed: Int,
  gestures: List<Gesture>,
) {
  set_time_limit(120s)
  var viewer = Viewer(seed)
  for gesture in gestures.first_items(25) {
    before = copy viewer.app
    match gesture {
      :press(stroke) => _ = viewer.press(stroke.keys)
      :wait => _ = viewer.wait(180ms)
      :resize(columns, rows) => viewer.session.resize((columns, rows / 3))
    }

    fixed_from = if before.mode is :arranging | :forecasting(_) { group.teacher_count } else { 0 }
    expect viewer.app.park.formation.spots[fixed_from..]
      == before.park.formation.spots[fixed_from..]
    if viewer.app.mode is :forecasting(shown) {
      expect shown
        == Forecast { ..Forecast(viewer.app.park, viewer.app.teacher), count: shown.count }
    }
  }
}
