// Draws what the @ can see. Each o is a person, and each # a spot that's in view.
fn view_from(facing: Facing, picture: [Str]) -> List<Text> {
  var crowd = List<Spot>(), eye = Spot { x: 0, y: 0 }
  for y, line in picture {
    for x, mark in line.bytes {
      if mark == '@' { eye = Spot { x, y } }
      if mark != '.' { crowd.push(Spot { x, y }) }
    }
  }

  List.filled_by(rows, y => {
    List
      .filled_by(columns, x => if can_see(eye, facing, Spot { x, y }, crowd) { "#" } else { "." })
      .join("")
  })
}

test "the view is a wedge" {
  expect view_from(:north, [".........", ".........", "....@...."])
    == ["#########", "..#####..", ".........", ".........", "........."]
  expect view_from(:west, [".........", ".........", ".........", "..@......"])
    == ["#........", "##.......", "##.......", "##.......", "##......."]
}

test "a person casts a shadow" {
  expect view_from(:east, [".........", ".........", "@.o......"])
    == [".#######.", ".###.....", ".##......", ".###.....", ".#######."]
}

test "someone can be seen diagonally, between two neighbors" {
  crowd = [Spot { x: 1, y: 0 }, Spot { x: 0, y: 1 }]
  expect can_see(Spot { x: 0, y: 0 }, :east, Spot { x: 1, y: 1 }, crowd)
}

test "being in the way agrees with a ruler, wherever the three stand" {
  for eye in all_spots() {
    for target in all_spots() {
      for body in all_spots() { check_with_ruler(eye, target, body) }
    }
  }
}

fn check_with_ruler(eye: Spot, target: Spot, body: Spot) {
  if eye == target { return }
  angle = F64(target.y - eye.y).atan2(F64(target.x - eye.x))
  (dx, dy) = (F64(body.x - eye.x), F64(body.y - eye.y))
  along = dx * angle.cos() + dy * angle.sin()
  across = dy * angle.cos() - dx * angle.sin()
  length = F64(eye.distance_squared(target)).sqrt()
  expect is_in_the_way(eye, target, body)
    == (0.001 < along < length - 0.001 and across.abs() < 0.4999)
}

test "the lawn has edges" {
  expect Spot { x: 0, y: 0 }.next(:west) is none and Spot { x: 8, y: 4 }.next(:south) is none
  expect Spot { x: 3, y: 3 }.next(:north) == Spot { x: 3, y: 2 }
}

expect Facing.north.left() == :west and Facing.east.opposite() == :west
