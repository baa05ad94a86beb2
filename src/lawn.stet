// The lawn, and who can see whom on it. Spots are one pace apart.

pub const columns = 9
pub const rows = 5

pub type Column = Int where 0 <= it < columns
pub type Row = Int where 0 <= it < rows

// Column 0 is beside the pines, and row 0 is beside the pond.
pub data Spot { x: Column, y: Row }

// They go row by row from the pond, and along each row from the pines.
pub fn all_spots() -> List<Spot> {
  claim every spot: Spot { result.has(spot) }

  List.filled_by(columns * rows, at => Spot { x: at % columns, y: at / columns })
}

// The four sides of the lawn, clockwise.
pub table Facing | dx: Int | dy: Int | landmark: Str {
  north          | 0       | -1      | "pond"
  east           | 1       | 0       | "sunrise"
  south          | 0       | 1       | "gate"
  west           | -1      | 0       | "pines"
}

pub table Facing.right(self) -> Facing {
  :north => :east
  :east  => :south
  :south => :west
  :west  => :north
}

pub fn Facing.opposite(self) -> Facing { @right().right() }

pub fn Facing.left(self) -> Facing { @opposite().right() }

// Returns none at the edge of the lawn.
pub fn Spot.next(self, toward: Facing) -> Spot? {
  Spot { x: try Column.of(@x + toward.dx), y: try Row.of(@y + toward.dy) }
}

pub fn Spot.distance_squared(self, other: Spot) -> Size {
  dx = (other.x - @x).abs()
  dy = (other.y - @y).abs()
  dx * dx + dy * dy
}

// The field of view is a wedge that takes in two paces to each side for every pace ahead.
pub fn is_in_front(eye: Spot, facing: Facing, target: Spot) -> Bool {
  // Nobody sees what's behind them, or level with their shoulders.
  claim if result {
    match facing {
      :north => target.y < eye.y
      :east => target.x > eye.x
      :south => target.y > eye.y
      :west => target.x < eye.x
    }
  }

  claim if eye.next(facing) == some(target) { result }

  spec eastward = target.x - eye.x
  spec southward = target.y - eye.y
  claim result
    == (target != eye and match facing {
      :north => eastward.abs() <= -2 * southward
      :east => southward.abs() <= 2 * eastward
      :south => eastward.abs() <= 2 * southward
      :west => southward.abs() <= -2 * eastward
    })

  dx = target.x - eye.x
  dy = target.y - eye.y
  ahead = dx * facing.dx + dy * facing.dy
  aside = dx * facing.dy - dy * facing.dx
  ahead > 0 and aside.abs() <= 2 * ahead
}

// A body is in the way if it's between the two, and less than half a pace from the line that joins
// them.
pub fn is_in_the_way(eye: Spot, target: Spot, body: Spot) -> Bool {
  // Nobody sees through someone who stands squarely between.
  claim if is_on_the_line(eye, target, body) { result }
  claim if body == eye or body == target { not result }

  (dx, dy) = (target.x - eye.x, target.y - eye.y)
  (body_dx, body_dy) = (body.x - eye.x, body.y - eye.y)

  // Both are multiplied by the length of the line, which keeps them whole numbers.
  along = body_dx * dx + body_dy * dy
  across = body_dx * dy - body_dy * dx
  length_squared = dx * dx + dy * dy
  0 < along < length_squared and 4 * across * across < length_squared
}

spec fn is_on_the_line(from: Spot, to: Spot, spot: Spot) -> Bool {
  spot != from
    and spot != to
    and min(from.x, to.x) <= spot.x <= max(from.x, to.x)
    and min(from.y, to.y) <= spot.y <= max(from.y, to.y)
    and (spot.x - from.x) * (to.y - from.y) == (spot.y - from.y) * (to.x - from.x)
}

// `crowd` is where everyone stands, and may include the eye and the target.
pub fn can_see(eye: Spot, facing: Facing, target: Spot, crowd: [Spot]) -> Bool {
  claim result
    == (is_in_front(eye, facing, target)
      and every body in crowd { not is_in_the_way(eye, target, body) })

  is_in_front(eye, facing, target) and not crowd.any(body => is_in_the_way(eye, target, body))
}
