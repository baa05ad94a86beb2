import ./viewer { Viewer, down, right }

test hesitation {
  0    => :on_time
  1    => :a_moment
  6    => :a_moment
  7    => :unsure
  13   => :unsure
  14   => :far_behind
  none => :waiting
}

test "no two colors in the legend are alike" {
  colors = Hesitation.all.map(level => level.color) + [mistake]
  expect colors.all(color => colors.count(other => other == color) == 1)
}

test "with 16 colors, lateness runs from green through yellow to red" {
  var viewer = Viewer(9)

  // These are the bright cyan, green, yellow, red, blue and magenta.
  expect viewer.look_with(:ansi16).legend()
    == [14, 10, 11, 9, 12, 13].map(n => Color.numbered(u8(n)))
}

test "with 16 colors, a faded line can be seen where it crosses a lit spot" {
  var viewer = Viewer(9)
  _ = viewer.press("  " + down.repeat(6) + right.repeat(2))
  screen = viewer.look_with(:ansi16)
  expect screen.dots().size > 17
  expect screen.hidden_dots().size == 0
}
