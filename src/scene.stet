// Paints the park from above, at whatever size there's room for.
import extra/tui { Color, Frame, Style }
import ./group { Person }
import ./lawn { Facing, Spot }
import ./palette

// Three rows of five characters. An o stands for the head, and a # for the initial on the chest.
// The legs are left out where there's no room for them.
pub type Posture = [Text; 3]

pub const standing: Posture = ["  o  ", ` /#\ `, " | | "]

pub data Figure {
  person: Person,
  spot: Spot,
  facing: Facing,
  color: Color,
  posture: Posture = standing,
  shift: (Int, Int) = (0, 0),  // how many columns and rows a step has taken them
  is_waiting: Bool = false,
  is_mistaken: Bool = false,
}

// A dotted line from a model to someone who copies them, of which the first `fraction` is drawn.
pub data SightLine { from: Spot, to: Spot, color: Color, fraction: F64 = 1.0 }

pub data Scene {
  figures: List<Figure>,
  sight_lines: List<SightLine> = [],
  selected: Person? = none,
  in_view: List<Spot> = [],  // these are lit up
  daylight: F64 = 0.0,       // from 0, before dawn, to 1
}

// The smallest frame in which the figures don't overlap.
pub const min_columns = lawn.columns * 5 + 4
pub const min_rows = lawn.rows * 2 + 2

// Where the lawn is in a frame, and the size of each spot, in cells.
data Layout { left: Int, top: Int, spot_width: Int, spot_height: Int }

fn Layout.new(frame: Frame) -> Layout {
  spot_height = ((frame.rows - 2) / lawn.rows).clamp(2, 6)

  // A cell is about twice as tall as it's wide, and sight lines look right if spots are square.
  spot_width = ((frame.columns - 4) / lawn.columns).clamp(5, 2 * spot_height + 2)
  Layout {
    left: (frame.columns - spot_width * lawn.columns) / 2,
    top: (frame.rows - spot_height * lawn.rows) / 2,
    spot_width,
    spot_height,
  }
}

fn Layout.right(self) -> Int { @left + @spot_width * lawn.columns }

fn Layout.bottom(self) -> Int { @top + @spot_height * lawn.rows }

// The cell of the chest of whoever stands there.
fn Layout.center(self, spot: Spot) -> (Int, Int) {
  (@left + spot.x * @spot_width + @spot_width / 2, @top + spot.y * @spot_height + @spot_height / 2)
}

// The cell of a figure's chest, wherever a step has taken them.
fn Layout.chest(self, figure: Figure) -> (Int, Int) {
  (column, row) = @center(figure.spot)
  (column + figure.shift.0, row + figure.shift.1)
}

fn Layout.figure_height(self) -> Size {
  if @spot_height >= 4 { 3 } else { 2 }
}

fn Layout.covers(self, figure: Figure, cell: (Int, Int)) -> Bool {
  (column, row) = @chest(figure)
  (cell.0 - column).abs() <= 1 and 0 <= cell.1 - row + 1 < @figure_height()
}

fn Layout.spot_at(self, column: Int, row: Int) -> Spot? {
  Spot {
    x: try lawn.Column.of((column - @left).floor_div(@spot_width)),
    y: try lawn.Row.of((row - @top).floor_div(@spot_height)),
  }
}

pub fn Scene.draw(self, edit frame: Frame) {
  layout = Layout(frame)
  for row in 0..frame.rows {
    for column in 0..frame.columns {
      (glyph, color) = @scenery(layout, column, row)
      @paint(edit frame, layout, column, row, glyph, Style { color })
    }
  }

  @draw_landmarks(edit frame, layout)
  spaced = @with_room_for_all(layout)
  strokes = spaced.figures.flat_map(figure => @strokes(layout, figure))
  spaced.draw_sight_lines(edit frame, layout, Set.of(strokes.map(stroke => stroke.cell)))
  for stroke in strokes {
    @paint(edit frame, layout, stroke.cell.0, stroke.cell.1, stroke.glyph, stroke.style)
  }
}

// There are few cells between spots, so a step is drawn shorter if it would run into someone.
// Figures that stay on their spots never overlap.
fn Scene.with_room_for_all(take self, layout: Layout) -> Scene {
  while @figures.find_where(figure => @runs_into_someone(layout, figure)) is some(at) {
    (across, down) = @figures[at].shift
    @figures[at].shift = (across - across.sign(), down - down.sign())
  }

  self
}

fn Scene.runs_into_someone(self, layout: Layout, figure: Figure) -> Bool {
  own = @strokes(layout, figure).map(stroke => stroke.cell)
  @figures.any(other => {
    figure.steps_toward(other.spot) and @strokes(layout, other).any(stroke => own.has(stroke.cell))
  })
}

fn Figure.steps_toward(self, spot: Spot) -> Bool {
  @shift.0 * (spot.x - @spot.x) + @shift.1 * (spot.y - @spot.y) > 0
}

// Writes on the ground, without changing its color.
fn Scene.paint(
  self,
  edit frame: Frame,
  layout: Layout,
  column: Int,
  row: Int,
  text: Str,
  style: Style,
) {
  for offset, char in text.char_list() {
    background = if style.reverse { palette.night } else { @ground(layout, column + offset, row) }
    frame.put(column + offset, row, "{char}", Style { ..style, background })
  }
}

fn Scene.ground(self, layout: Layout, column: Int, row: Int) -> Color {
  if row < layout.top { return @in_daylight((18, 34, 66), (34, 70, 112)) }
  if row >= layout.bottom() { return @in_daylight((44, 40, 38), (74, 64, 52)) }
  if column < layout.left { return @in_daylight((8, 24, 20), (12, 38, 24)) }
  spot = layout.spot_at(column, row) else return @in_daylight((84, 48, 76), (176, 96, 48))
  if @figures.any(figure => figure.spot == spot and @selected == figure.person) {
    return palette.chosen_spot
  }

  if @in_view.has(spot) { return palette.lit_spot }
  @in_daylight((20, 34, 32), (26, 48, 32))
}

// Blends the color that something has before dawn with the one that it has in the sun.
fn Scene.in_daylight(self, dark: (Int, Int, Int), bright: (Int, Int, Int)) -> Color {
  :rgb(@blend(dark.0, bright.0), @blend(dark.1, bright.1), @blend(dark.2, bright.2))
}

fn Scene.blend(self, dark: Int, bright: Int) -> u8 {
  u8((F64(dark) + F64(bright - dark) * @daylight).to_int_clamped(0, 255))
}

fn Scene.scenery(self, layout: Layout, column: Int, row: Int) -> (Str, Color) {
  grain = (column * column * 7 + row * row * 13 + column * row * 5 + column * 3 + row) % 31
  if row < layout.top {
    return (if grain < 8 { "~" } else { " " }, :rgb(84, 130, 180))
  }

  if row >= layout.bottom() {
    return (if grain < 6 { "." } else { " " }, :rgb(125, 112, 96))
  }

  if column < layout.left {
    return (if (column + row) % 2 == 0 { "♠" } else { " " }, :rgb(44, 104, 68))
  }

  if column >= layout.right() { return (" ", :usual) }

  // A tuft of grass beside someone would look like part of them.
  has_tuft = grain == 4 and not @figures.any(figure => layout.spot_at(column, row) == figure.spot)
  (if has_tuft { "," } else { " " }, :rgb(52, 84, 58))
}

fn Scene.draw_landmarks(self, edit frame: Frame, layout: Layout) {
  style = Style { color: palette.ink }
  middle = (layout.left + layout.right()) / 2
  @paint(edit frame, layout, middle - 3, layout.top - 1, " {Facing.north.landmark} ", style)
  @paint(edit frame, layout, middle - 5, layout.bottom(), "╥╥ {Facing.south.landmark} ╥╥", style)
  for (facing, column) in [(Facing.west, layout.left - 2), (Facing.east, layout.right() + 1)] {
    top = (layout.top + layout.bottom() - facing.landmark.size) / 2
    for offset, letter in facing.landmark.char_list() {
      @paint(edit frame, layout, column, top + offset, "{letter}", style)
    }
  }

  height = layout.bottom() - 1 - layout.top
  climbed = (@daylight * F64(height)).to_int_clamped(0, height)
  sun = Style { color: :rgb(255, 225, 120), bold: true }
  @paint(edit frame, layout, layout.right(), layout.bottom() - 1 - climbed, "●", sun)
}

// A braille character has two columns of four dots, with a bit for each.
const braille_bits: [[u32; 4]; 2] = [[1, 2, 4, 64], [8, 16, 32, 128]]

// One dot of a sight line, which is `fraction` of the way along it.
data Dot { cell: (Int, Int), bit: u32, fraction: F64 }

// `taken` has the cells that the figures are painted on.
fn Scene.draw_sight_lines(self, edit frame: Frame, layout: Layout, taken: Set<(Int, Int)>) {
  var patterns = Map<(Int, Int), u32>()
  for line in @sight_lines {
    for dot in @visible_dots(layout, line, taken) {
      if dot.fraction > line.fraction { break }

      edit bits = patterns.get_or_insert(dot.cell, 0)
      bits |= dot.bit
      glyph = Char.of(0x2800 + bits) else panic("every pattern of dots is a character")
      @paint(edit frame, layout, dot.cell.0, dot.cell.1, "{glyph}", Style { color: line.color })
    }
  }
}

fn Scene.visible_dots(self, layout: Layout, line: SightLine, taken: Set<(Int, Int)>) -> List<Dot> {
  dots = layout.dots(line)
  clear = dots.filter(dot => {
    not taken.has(dot.cell) and not @figures.any(figure => layout.covers(figure, dot.cell))
  })

  if not clear.is_empty() { return clear }

  // These two have no room between them, so the middle of their line goes around.
  middle = dots[dots.size / 2].cell
  cell = layout.free_cell_near(middle, taken)
  dots.filter(dot => dot.cell == middle).map(dot => Dot { ..dot, cell })
}

fn Layout.dots(self, line: SightLine) -> List<Dot> {
  (from, to) = (@center(line.from), @center(line.to))
  (width, height) = (2 * (to.0 - from.0), 4 * (to.1 - from.1))
  length = max(width.abs(), height.abs())
  var dots = List<Dot>()
  for along in 0..length by 2 {
    x = 2 * from.0 + 1 + width * along / length
    y = 4 * from.1 + height * along / length
    dots.push(Dot {
      cell: (x.floor_div(2), y.floor_div(4)),
      bit: braille_bits[x.floor_mod(2)][y.floor_mod(4)],
      fraction: F64(along) / F64(length),
    })
  }

  dots
}

fn Layout.free_cell_near(self, goal: (Int, Int), taken: Set<(Int, Int)>) -> (Int, Int) {
  [0, -1, 1]
      .flat_map(down => [0, -1, 1, -2, 2].map(across => (goal.0 + across, goal.1 + down)))
      .first_where(cell => not taken.has(cell) and @spot_at(cell.0, cell.1) is not none)
    else panic("every posture leaves a gap beside the head or the chest")
}

pub table arrow(facing: Facing) -> Str {
  :north => "▲"
  :east  => "►"
  :south => "▼"
  :west  => "◄"
}

// One character of a figure, or of the marks beside its head.
data Stroke { cell: (Int, Int), glyph: Text, style: Style }

fn Scene.strokes(self, layout: Layout, figure: Figure) -> List<Stroke> {
  (column, row) = layout.chest(figure)
  limbs = Style { color: figure.color, bold: true }

  chest = if group.is_teacher(figure.person) {
    Style { color: palette.teacher, bold: true, reverse: true }
  } else if figure.is_mistaken {
    Style { color: palette.mistake, bold: true, reverse: true }
  } else {
    limbs
  }

  var strokes = List<Stroke>()
  for down, line in figure.posture[..layout.figure_height()] {
    for across, char in line.char_list() {
      (glyph, style) = match char {
        ' ' => continue
        'o' => ("{arrow(figure.facing)}", limbs)
        '#' => ("{group.name(figure.person)[..1]}", chest)
        else => ("{char}", limbs)
      }

      strokes.push(Stroke { cell: (column - 2 + across, row - 1 + down), glyph, style })
    }
  }

  left = (column - 2, row - 1)
  right = (column + 2, row - 1)
  if figure.is_waiting {
    strokes.push(Stroke { cell: right, glyph: "?", style: limbs })
  }

  if figure.is_mistaken {
    strokes.push(Stroke {
      cell: right,
      glyph: "!",
      style: Style { ..limbs, color: palette.mistake },
    })
  }

  if @selected == figure.person {
    strokes.push(Stroke { cell: left, glyph: "»", style: Style { color: palette.teacher } })
  }

  strokes
}
