import ./lawn { Spot }

const up = "\x1b[A"
const down = "\x1b[B"
const right = "\x1b[C"
const left = "\x1b[D"

// Runs the view with no terminal.
type Viewer { app: App, session: ui.Session }

fn Viewer.new(seed: Int = 1, size: (Int, Int) = (80, 24)) -> Viewer {
  Viewer { app: App(seed), session: ui.Session.new(size) }
}

// Returns the text on the screen after these keys are typed.
fn Viewer.press(edit self, keys: Str) -> Text {
  @session.send_keys(keys)
  @session.render((edit provider) => with ui.View = edit provider { show(edit @app) }).text()
}

test "the arrows move the chosen teacher" {
  var viewer = Viewer()
  expect viewer.press("").contains("Placing Mei")
  expect viewer.press("{left}{left}{down}{down}{up}\t\t{right}").contains("Placing Otto")
  expect viewer.app.park.formation.spots[..3]
    == [Spot { x: 0, y: 1 }, Spot { x: 4, y: 0 }, Spot { x: 7, y: 0 }]
}

test "the preview shows that nobody can follow teachers who are behind them" {
  var viewer = Viewer()
  screen = viewer.press("tt")
  expect screen.contains("faced the gate") and screen.contains("pond 12,")
  expect screen.contains("gate 0,") and screen.count("▼ ?") == 12
  expect not viewer.press(down.repeat(4)).contains("gate 0,")
}

test "a small terminal is told what's needed" {
  var viewer = Viewer(size: (48, 10))
  expect viewer.press("").contains("needs 49 columns and 19 rows")
}
