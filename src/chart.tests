import ./samples { park_after, recalls, slip_by }
import ./viewer { Viewer }

fn picture(chart: Chart) -> Text {
  var frame = Frame.new((width, 17))
  chart.draw(edit frame)
  frame.text()
}

test "a newcomer's row starts empty, and fills in" {
  expect picture(Chart(Park(1))).contains("Lena ·············")
  expect picture(Chart(park_after(1, 4))).contains("Lena ▇▇▇")
}

test "the chart doesn't give away the rest of the morning" {
  var park = Park(1)
  before = memories(park)
  var playback = Playback(park.practice())
  expect during(park, playback, none).grid == :memories(before)

  playback.jump(2)
  :memories(rows) = during(park, playback, none).grid else panic("it's a chart of memories")
  for person, row in rows {
    expect row[..2] == memories(park)[person][..2] and row[2..] == before[person][2..]
  }
}

test "a mistake is marked however sure it is, and stands out once it's a habit" {
  strength = each(1..=10)
  (glyph, style) = cell(recalls(slip_by(3), strength))
  expect glyph == "!" and style.color == palette.mistake and style.reverse == (strength >= 8)
  expect (cell(recalls(:right, strength)).0 == "▇") == (strength >= 8)
}

test "a forecast's chart has a title, a mark for each move and a key" {
  park = park_after(9, 8)
  rows = picture(of_forecast(park.routine, park.forecast(), 3)).lines().map(row => "{row.trim()}")
  expect rows[0] == "If nobody slips" and rows[9] == "Hana ▇▇▇??!!!+▇▇+▇"
  expect rows[15..] == ["+ helped  ? waiting", "! wrong   ▇ known"]
}

test "the chart has a symbol for each move above it, and a key below" {
  park = Park(9)
  rows = picture(Chart(park)).lines().map(row => "{row.trim()}")
  expect rows[1] == "↑o►↓o▼o←◄→o▲o"
  expect park.routine[7].title() == "Drift Left" and park.routine[9].title() == "Drift Right"
  expect rows[15..] == ["▃ hazy   ▇ sure", "! wrong  ! habit"]

  var viewer = Viewer(9)
  screen = viewer.press("")
  expect [1, 15, 16].all(row => screen.contains(rows[row]))
}
