fn picture(chart: Chart) -> Text {
  var frame = Frame.new((width, 17))
  chart.draw(edit frame)
  frame.text()
}

test "a newcomer's row starts empty, and fills in" {
  var park = Park(1)
  expect picture(Chart(park)).contains("Lena ·············")
  for _ in 0..4 { _ = park.practice() }
  expect picture(Chart(park)).contains("Lena ▇▇▇")
}

test "the chart doesn't give away the rest of the morning" {
  var park = Park(1)
  before = Chart(park)
  var playback = Playback(park.practice())
  expect during(park, playback, none).knowledge == before.knowledge

  playback.jump(2)
  for person, row in during(park, playback, none).knowledge {
    expect row[..2] == Chart(park).knowledge[person][..2]
      and row[2..] == before.knowledge[person][2..]
  }
}
