// Helpers for the tests that type keys and read the screen.
import colors { ColorSupport }
import extra/term_ui as ui
import extra/tui { Color, Frame, Style }
import ./app { App }
import ./group { Person }
import ./lawn { Facing, Spot }
import ./park { Morning }
import ./routine { Count }
import ./view

pub const up = "\x1b[A"
pub const down = "\x1b[B"
pub const right = "\x1b[C"
pub const left = "\x1b[D"

// Space begins a morning, and Enter skips the rest of it.
pub const skip_morning = " \r"

// What a test with generated inputs may type. The teachers start in one row, so with the doubled
// keys they often take each other's spots.
pub table Keystroke | keys: Str {
  left_arrow        | left
  right_arrow       | right
  left_twice        | left + left
  up_arrow          | up
  down_arrow        | down
  tab               | "\t"
  tab_twice         | "\t\t"
  space             | " "
  enter             | "\r"
  best_spot         | "b"
  forecast          | "f"
  turn              | "t"
  replay            | "r"
  mistakes          | "m"
  undo              | "u"
  next_move         | "."
  previous_move     | ","
  faster            | "+"
  slower            | "-"
  help              | "?"
}

pub fn named(name: Str) -> Person {
  List.filled_by(group.size, person => group.name(person)).find(name) else panic("nobody is {name}")
}

// Runs the view with no terminal.
pub data Viewer { app: App, session: ui.Session }

// It begins by skipping this many mornings, with the teachers where they start.
pub fn Viewer.new(seed: Int = 1, size: (Int, Int) = (80, 24), mornings: Size = 0) -> Viewer {
  var viewer = Viewer { app: App(seed), session: ui.Session.new(size) }
  for _ in 0..mornings { _ = viewer.press(skip_morning) }
  viewer
}

// After these walks, everyone in park 27 is sure of every move, though some have one wrong.
pub fn sure_of_a_mistake() -> Viewer {
  var viewer = Viewer(27, mornings: 10)
  _ = viewer.press("{left}{left}{down}{down}\t{down.repeat(4)}\t{right}{right}{down}{down}")
  _ = viewer.press(skip_morning.repeat(10))
  viewer
}

// A copy to try keys in, on a new screen of 80 by 24.
pub fn Viewer.twin(self) -> Viewer { Viewer { ..Viewer(), app: @app } }

// Returns the text on the screen after these keys are typed.
pub fn Viewer.press(edit self, keys: Str) -> Text {
  @session.send_keys(keys)
  @render().text()
}

fn Viewer.render(edit self) -> Frame {
  @session.render((edit provider) => with ui.View = edit provider { view.show(edit @app) })
}

// Goes from between mornings to the trace of the mistake that `maker` made in this move, which is
// numbered as on the screen. Returns the text on the screen.
pub fn Viewer.open_trace(edit self, move: Int, maker: Str, morning: Int) -> Text {
  found = @app.mistakes().find_where(entry => {
    (entry.count + 1, entry.origin.person, entry.origin.morning) == (move, named(maker), morning)
  })

  @press("m" + right.repeat(found else panic("that mistake isn't going around")))
}

// Lets time pass, a frame at a time, and returns the text on the screen.
pub fn Viewer.wait(edit self, time: Duration) -> Text {
  for _ in 0..time.ms() / 90 {
    @session.advance(90ms)
    _ = @press("")
  }

  @press("")
}

// The sentences under the park, after these keys.
pub fn Viewer.words(edit self, keys: Str = "") -> List<Text> {
  @press(keys).lines()[20..23].filter(line => not line.is_blank()).map(line => "{line}")
}

pub fn Viewer.top_row(edit self, keys: Str = "") -> Text { @press(keys).lines()[0] }

pub fn Viewer.heading(edit self, keys: Str = "") -> Text { @top_row(keys).cut_text("  ").0 }

pub fn Viewer.caption(edit self, keys: Str = "") -> Text { @press(keys).lines()[1] }

pub fn Viewer.key_line(edit self, keys: Str = "") -> Text { @press(keys).lines()[23] }

pub fn Viewer.last_morning(self) -> Morning { @app.last_morning else panic("no morning has begun") }

pub fn Viewer.spot_of(self, name: Str) -> Spot { @app.park.formation.spots[named(name)] }

// Their column and row, counted from 1.
pub fn Viewer.place_of(self, name: Str) -> (Int, Int) {
  (@spot_of(name).x + 1, @spot_of(name).y + 1)
}

// Those who have this mark beside their heads, wherever a step has taken them.
pub fn Viewer.marked_with(edit self, mark: Char) -> Text {
  (screen, spots) = (@look(), @app.park.formation.spots)
  List
    .filled_by(group.size, person => person)
    .filter(person => screen.mark_at(spots[person], screen.shift_of(person, spots[person])) == mark)
    .map(person => group.name(person))
    .join(", ")
}

data Cell { glyph: Char = ' ', style: Style = Style {} }

// A screen of 80 by 24, on which each spot is 6 cells wide and 3 tall.
pub type Screen { rows: List<List<Cell>> }

pub fn Viewer.look(edit self) -> Screen { Screen(@render()) }

// What a terminal with these colors makes of the screen.
pub fn Viewer.look_with(edit self, palette: ColorSupport) -> Screen {
  var display = tui.Display.new(tui.Modes { palette }), terminal = tui.Pane.new(80, 24, 0)
  _ = terminal.push(display.draw(@render()))
  Screen(terminal.frame(0))
}

fn Screen.new(frame: Frame) -> Screen {
  Screen {
    rows: frame.runs().map(runs => runs.flat_map(run => {
      run.text.char_list().map(glyph => Cell { glyph, style: run.style })
    })),
  }
}

// The column and row of the chest of whoever stands there.
pub fn chest(spot: Spot) -> (Int, Int) { (6 + 6 * spot.x, 4 + 3 * spot.y) }

fn Screen.near(self, spot: Spot, across: Int, below: Int) -> Cell {
  (column, row) = chest(spot)
  @rows[row + below][column + across]
}

// The head and chest of someone who hasn't stepped away.
pub fn Screen.body_at(self, spot: Spot) -> List<Text> {
  [-1, 0].map(below => [-1, 0, 1].map(across => "{@near(spot, across, below).glyph}").join(""))
}

// How many columns and rows a step has taken someone from their spot.
pub fn Screen.shift_of(self, person: Person, spot: Spot) -> (Int, Int) {
  initial = group.name(person).char_list()[0]
  for below in -1..=1 {
    for across in -2..=2 {
      if @near(spot, across, below).glyph == initial { return (across, below) }
    }
  }

  panic("{group.name(person)} is hidden")
}

// The way that someone's head points, wherever a step has taken them.
pub fn Screen.facing_of(self, person: Person, spot: Spot) -> Facing {
  (across, below) = @shift_of(person, spot)
  match @near(spot, across, below - 1).glyph {
    '▲' => :north
    '►' => :east
    '▼' => :south
    '◄' => :west
    else => panic("{group.name(person)} has no head")
  }
}

// A ? or a ! goes here, and moves with someone who steps.
pub fn Screen.mark_at(self, spot: Spot, shift: (Int, Int) = (0, 0)) -> Char {
  @near(spot, shift.0 + 2, shift.1 - 1).glyph
}

// The color of a corner of the spot, where no chest is ever drawn.
pub fn Screen.ground_at(self, spot: Spot) -> Color { @near(spot, -3, -1).style.background }

// A » goes here, and moves with someone who steps.
pub fn Screen.is_picked_out(self, spot: Spot, shift: (Int, Int) = (0, 0)) -> Bool {
  @near(spot, shift.0 - 2, shift.1 - 1).glyph == '»'
}

// How many figures are on the lawn.
pub fn Screen.count_heads(self) -> Int {
  @rows[2..19].sum(cells => cells[..60].count(cell => cell.glyph is '▲' | '►' | '▼' | '◄'))
}

// What the chart gives a learner for a move: "habit", "wrong", or else the bar itself.
pub fn Screen.chart_at(self, learner: Person, count: Count) -> Text {
  cell = @rows[4 + learner - group.teacher_count][66 + count]
  if cell.glyph != '!' { "{cell.glyph}" } else if cell.style.reverse { "habit" } else { "wrong" }
}

// The moves whose symbols stand out at the top of the chart.
pub fn Screen.highlighted_moves(self) -> List<Int> {
  List.filled_by(routine.length, count => count).filter(count => @rows[3][66 + count].style.reverse)
}

// The learners whose names stand out in the chart.
pub fn Screen.highlighted_names(self) -> List<Text> {
  @rows[4..16]
    .map(
      cells => cells[60..66].filter(cell => cell.style.reverse).map(cell => "{cell.glyph}").join("")
    )
    .filter(name => not name.is_empty())
}

// The column and row of each cell that shows this, counted from 1.
pub fn Screen.places_of(self, glyph: Char) -> List<(Int, Int)> {
  var places = List<(Int, Int)>()
  for row, cells in @rows {
    for column, cell in cells {
      if cell.glyph == glyph { places.push((column + 1, row + 1)) }
    }
  }

  places
}

// The column and row of each cell that's part of a dotted line.
pub fn Screen.dots(self) -> List<(Int, Int)> {
  var dots = List<(Int, Int)>()
  for row, cells in @rows {
    for column, cell in cells {
      if cell.glyph is '⠁'..='⣿' { dots.push((column, row)) }
    }
  }

  dots
}

// Those of the dots that are the color of the ground under them.
pub fn Screen.hidden_dots(self) -> List<(Int, Int)> {
  @dots().filter(
    ((column, row)) => @rows[row][column].style.color == @rows[row][column].style.background
  )
}

// The color of each square in the legend.
pub fn Screen.legend(self) -> List<Color> {
  @rows[19].filter(cell => cell.glyph == '■').map(cell => cell.style.color)
}
