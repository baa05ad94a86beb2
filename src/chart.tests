import ./memory { Link, Memory, Mistake, Version }

fn picture(chart: Chart) -> Text {
  var frame = Frame.new((width, 17))
  chart.draw(edit frame)
  frame.text()
}

test "a newcomer's row starts empty, and fills in" {
  var park = Park(1)
  expect picture(Chart(park)).contains("Lena ·············")
  for _ in 0..4 { _ = park.practice() }
  expect picture(Chart(park)).contains("Lena ▇▇▇")
}

test "the chart doesn't give away the rest of the morning" {
  var park = Park(1)
  before = memories(park)
  var playback = Playback(park.practice())
  expect during(park, playback, none).grid == :memories(before)

  playback.jump(2)
  :memories(rows) = during(park, playback, none).grid else panic("it's a chart of memories")
  for person, row in rows {
    expect row[..2] == memories(park)[person][..2] and row[2..] == before[person][2..]
  }
}

test "a mistake is marked however sure it is, and stands out once it's a habit" {
  slip: Version = :wrong(Mistake { origin: Link { person: 3, morning: 1, facing: :north } })
  strength = each(1..=10)
  (glyph, style) = cell(:remembered(Memory { version: slip, strength }))
  expect glyph == "!" and style.color == palette.mistake and style.reverse == (strength >= 8)
  expect (cell(:remembered(Memory { version: :right, strength })).0 == "▇") == (strength >= 8)
}

test "a forecast's chart has a title, a mark for each move and a key" {
  var park = Park(9)
  for _ in 0..8 { _ = park.practice() }
  rows = picture(of_forecast(park.routine, park.forecast(), 3)).lines().map(row => "{row.trim()}")
  expect rows[0] == "If nobody slips" and rows[9] == "Hana ▇▇▇??!!!+▇▇+▇"
  expect rows[15..] == ["+ helped  ? waiting", "! wrong   ▇ known"]
}
