fn picture(scene: Scene, columns: Int, rows: Int) -> List<Text> {
  var frame = Frame.new((columns, rows))
  scene.draw(edit frame)
  frame.text().lines().map(line => "{line}")
}

fn full_corner() -> Scene {
  Scene {
    figures: List.filled_by(group.size, person => Figure {
      person,
      spot: Spot { x: 4 + person % 5, y: 2 + person / 5 },
      facing: :east,
      color: palette.ink,
    }),
  }
}

test "everyone can be seen in a crowd, even in the smallest frame" {
  text = picture(full_corner(), min_columns, min_rows).join("\n")
  expect text.count("►") == group.size and text.contains("pond") and text.contains("gate")
  for person in 0..group.size { expect text.contains("/{group.name(person)[..1]}\\") }
}

test "figures have legs when there's room" {
  expect picture(full_corner(), 80, 22).join("\n").count("| |") == group.size
  expect picture(full_corner(), 80, 21).join("\n").count("| |") == 0
}

test "a frame of any size can be drawn on" {
  expect picture(full_corner(), each(0, 1, 30, 200), each(0, 1, 9, 70)) succeeds
}

test "a thread is drawn only as far as it has got" {
  (from, to) = (Spot { x: 0, y: 0 }, Spot { x: 4, y: 0 })
  fraction = each(0.5, 1.0)
  scene = Scene { figures: [], threads: [Thread { from, to, color: palette.ink, fraction }] }
  expect picture(scene, 58, 17)[2].count("⠈") == if fraction < 1.0 { 13 } else { 24 }
}

test "a figure is painted in its own color, wherever a step has taken it" {
  color = palette.Hesitation.unsure.color
  figure = Figure { person: 3, spot: Spot { x: 4, y: 2 }, facing: :east, color }
  shift = each((0, 0), (2, 0), (0, -1))
  var frame = Frame.new((60, 17))
  Scene { figures: [Figure { ..figure, shift }] }.draw(edit frame)

  row = 7 + shift.1
  expect frame.text().lines()[row].char_list().find('►') == 30 + shift.0
  expect frame.runs()[row].any(run => run.text.contains("►") and run.style.color == color)
}
