import random
import ./figures
import ./playback { Phase }
import ./routine { Move }

fn picture(scene: Scene, columns: Int, rows: Int) -> List<Text> {
  var frame = Frame.new((columns, rows))
  scene.draw(edit frame)
  frame.text().lines().map(line => "{line}")
}

fn full_corner() -> Scene {
  Scene {
    figures: List.filled_by(group.size, person => Figure {
      person,
      spot: Spot { x: 4 + person % 5, y: 2 + person / 5 },
      facing: :east,
      color: palette.ink,
    }),
  }
}

test "everyone can be seen in a crowd, even in the smallest frame" {
  text = picture(full_corner(), min_columns, min_rows).join("\n")
  expect text.count("►") == group.size and text.contains("pond") and text.contains("gate")
  for person in 0..group.size { expect text.contains("/{group.name(person)[..1]}\\") }
}

test "figures have legs when there's room" {
  expect picture(full_corner(), 80, 22).join("\n").count("| |") == group.size
  expect picture(full_corner(), 80, 21).join("\n").count("| |") == 0
}

test "a frame of any size can be drawn on" {
  expect picture(full_corner(), each(0, 1, 30, 200), each(0, 1, 9, 70)) succeeds
}

test "a sight line is drawn only as far as it has got" {
  (from, to) = (Spot { x: 0, y: 0 }, Spot { x: 4, y: 0 })
  fraction = each(0.5, 1.0)
  scene = Scene { figures: [], sight_lines: [SightLine { from, to, color: palette.ink, fraction }] }
  expect picture(scene, 58, 17)[2].count("⠈") == if fraction < 1.0 { 13 } else { 24 }
}

test "a figure is painted in its own color, wherever a step has taken it" {
  color = palette.Hesitation.unsure.color
  figure = Figure { person: 3, spot: Spot { x: 4, y: 2 }, facing: :east, color }
  shift = each((0, 0), (2, 0), (0, -1))
  var frame = Frame.new((60, 17))
  Scene { figures: [Figure { ..figure, shift }] }.draw(edit frame)

  row = 7 + shift.1
  expect frame.text().lines()[row].char_list().find('►') == 30 + shift.0
  expect frame.runs()[row].any(run => run.text.contains("►") and run.style.color == color)
}

type Columns = Int where min_columns <= it <= 80
type Rows = Int where min_rows <= it <= 24

// The whole group, packed into a block of five by three. Each faces any way, and is either waiting
// or in some phase of the move, done right or wrong.
fn muddle(move: Move, seed: Int) -> Scene {
  var rng = random.new(seed)
  corner = Spot { x: rng.below(5), y: rng.below(3) }
  var places = List.filled_by(group.size, at => Spot { x: corner.x + at % 5, y: corner.y + at / 5 })
  rng.shuffle(edit places)
  Scene {
    figures: List.filled_by(group.size, person => {
      facing = Facing.all[rng.below(4)]
      upright = Figure { person, spot: places[person], facing, color: palette.ink }
      if rng.chance(0.2) { return Figure { ..upright, is_waiting: true } }

      is_mistaken = rng.chance(0.3)
      phase: Phase = if rng.chance(0.8) { :holding } else { :easing_in }
      made = if is_mistaken { move.mistaken() } else { move }
      figures.making(Figure { ..upright, is_mistaken }, made, phase)
    }),
    selected: rng.below(group.size),
  }
}

fn glyphs(scene: Scene, columns: Int, rows: Int) -> List<List<Char>> {
  picture(scene, columns, rows).map(line => line.pad_end(columns).char_list())
}

// The column and row of someone's initial.
fn find_chest(cells: [List<Char>], person: Person) -> (Int, Int)? {
  for row, line in cells {
    if line.find(group.name(person).char_list()[0]) is some(column) { return (column, row) }
  }

  none
}

test "whatever a crowd does, everyone is seen whole, with their own marks, along their own step" (
  step: routine.Step,
  other_move: Move,
  seed: Int,
  columns: Columns,
  rows: Rows,
) {
  set_time_limit(120s)
  for move in [Move.step(step), other_move] {
    scene = muddle(move, seed)
    (cells, layout) = (glyphs(scene, columns, rows), Layout(Frame.new((columns, rows))))
    for figure in scene.figures {
      (column, row) = find_chest(cells, figure.person) else panic("{figure.person} is hidden")
      (home, shift) = (layout.center(figure.spot), figure.shift)
      expect min(shift.0, 0) <= column - home.0 <= max(shift.0, 0)
      expect min(shift.1, 0) <= row - home.1 <= max(shift.1, 0)

      top = cells[row - 1]
      expect "{top[column]}" == arrow(figure.facing)
      expect (top[column + 2] == '!') == figure.is_mistaken
      expect (top[column + 2] == '?') == figure.is_waiting
      expect (top[column - 2] == '»') == (scene.selected == figure.person)
      for down, line in figure.posture[..layout.figure_height()] {
        for across, limb in line.char_list() {
          if limb is not ' ' | 'o' | '#' {
            expect cells[row - 1 + down][column - 2 + across] == limb
          }
        }
      }
    }
  }
}

test "a line of people who step the same way all go the whole way" {
  (step, facing) = (each(routine.Step.all), each(Facing.all))
  crowd = full_corner().figures.map(figure => {
    figures.making(Figure { ..figure, facing }, :step(step), :holding)
  })

  cells = glyphs(Scene { figures: crowd }, min_columns, min_rows)
  layout = Layout(Frame.new((min_columns, min_rows)))
  for figure in crowd {
    expect find_chest(cells, figure.person) == layout.chest(figure)
  }
}

test "a line between any two people can be seen, near its course and on nobody" (
  move: Move,
  seed: Int,
  from: Person,
  columns: Columns,
  rows: Rows,
) {
  set_time_limit(120s)
  crowd = muddle(move, seed)
  (bare, layout) = (glyphs(crowd, columns, rows), Layout(Frame.new((columns, rows))))
  for to, other in crowd.figures {
    if to == from { continue }

    sight_line = SightLine { from: crowd.figures[from].spot, to: other.spot, color: palette.ink }
    (start, end) = (layout.center(sight_line.from), layout.center(sight_line.to))
    var dots = 0
    for row, line in glyphs(Scene { ..crowd, sight_lines: [sight_line] }, columns, rows) {
      for column, glyph in line {
        if glyph is not '⠁'..='⣿' { continue }
        dots += 1
        expect bare[row][column] is ' ' | ','
        expect min(start.0, end.0) - 2 <= column <= max(start.0, end.0) + 2
        expect min(start.1, end.1) - 1 <= row <= max(start.1, end.1) + 1
      }
    }

    expect dots > 0
  }
}
