import colors { ColorSupport }
import ./routine
import ./viewer { Viewer, down, right }

test hesitation {
  0    => :on_time
  1    => :a_moment
  6    => :a_moment
  7    => :unsure
  13   => :unsure
  14   => :far_behind
  none => :waiting
}

const color_terminals: List<ColorSupport> = [:ansi16, :ansi256, :true_color]

test "on any terminal with color, no two colors in the legend are alike" {
  var viewer = Viewer()
  shown = viewer.look_with(each(color_terminals)).legend()
  expect shown.size == 6 and shown.all(color => shown.count(other => other == color) == 1)
}

// How many dots are on the screen, none of which may be the color of its ground.
fn count_visible_dots(edit viewer: Viewer, terminal: ColorSupport) -> Int {
  screen = viewer.look_with(terminal)
  expect screen.hidden_dots() == []
  screen.dots().size
}

test "on any terminal with color, no line in a morning is the color of the ground under it" {
  set_time_limit(120s)
  var viewer = Viewer(9), dots = 0
  terminal = each(color_terminals)
  _ = viewer.press(" ")

  // Each tick is seen through someone else's eyes, while the sun comes up.
  while viewer.app.is_playing() {
    viewer.app.advance()
    viewer.app.watch_next()
    dots += count_visible_dots(edit viewer, terminal)
  }

  expect dots > 10_000
}

test "on any terminal with color, every line shows in a preview, a forecast and a trace" {
  var viewer = Viewer(9, mornings: 1), dots = 0
  (terminal, (open, next)) = (each(color_terminals), each(("", "t"), ("f", "."), ("m", right)))
  _ = viewer.press(open)
  for _ in 0..routine.length {
    _ = viewer.press(next)
    dots += count_visible_dots(edit viewer, terminal)
  }

  expect dots > 100
}

test "with 16 colors, lateness runs from green through yellow to red" {
  var viewer = Viewer(9)

  // These are the bright cyan, green, yellow, red, blue and magenta.
  expect viewer.look_with(:ansi16).legend()
    == [14, 10, 11, 9, 12, 13].map(n => Color.numbered(u8(n)))
}

test "with 16 colors, a faded line can be seen where it crosses a lit spot" {
  var viewer = Viewer(9)
  _ = viewer.press("  " + down.repeat(6) + right.repeat(2))
  screen = viewer.look_with(:ansi16)
  expect screen.dots().size > 17
  expect screen.hidden_dots().size == 0
}
