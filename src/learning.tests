import ./round { Cue, Source }
import ./samples { recalls, slip_by }
import ./viewer { Viewer, down, named, right, skip_morning }

const slip = slip_by(3)

fn after(take before: Knowledge, source: Source, take version: Version) -> Knowledge {
  var knowledge = before
  learn(edit knowledge, Action { cue: Cue { start: 9, source }, version })
  knowledge
}

test "going by a right memory counts half as much as copying" {
  expect after(recalls(:right, 3), :model(0), :right) == recalls(:right, 5)
  expect after(recalls(:right, 3), :guess, :right) == recalls(:right, 4)
  expect after(recalls(:right, 8), :habit, :right) == recalls(:right, 9)
}

test "a wrong memory is strengthened by copying, and not by going by it" {
  expect after(recalls(slip, 3), :model(0), slip) == recalls(slip, 5)
  strength = each(1..=10)
  expect after(recalls(slip, strength), each(Source.guess, :habit), slip) == recalls(slip, strength)
}

test "a wrong guess replaces a memory with the faintest, and a wrong copy only wears it down" {
  expect after(recalls(:right, each(1..=7)), :guess, slip) == recalls(slip, 1)
  expect after(recalls(:right, 5), :model(0), slip) == recalls(:right, 3)
}

// What the chart shows of move 8, for each of these learners.
fn eighth_move(edit viewer: Viewer, names: [Text]) -> List<Text> {
  screen = viewer.look()
  names.map(name => screen.chart_at(named(name), 7))
}

test "a wrong guess becomes a habit for those who copy it, and not for its maker" {
  var viewer = Viewer(1, mornings: 3)
  expect eighth_move(edit viewer, ["Dev", "Ivo", "Finn"]) == ["wrong", "wrong", "wrong"]
  for _ in 4..=12 {
    _ = viewer.press(skip_morning)
    expect eighth_move(edit viewer, ["Dev", "Ivo", "Finn"]) == ["habit", "habit", "wrong"]
  }

  expect viewer.open_trace(8, "Finn", 1).contains("First made by Finn on morning 1")
}

test "one right copy replaces a mistake that was never copied, however old it is" {
  var viewer = Viewer(1, mornings: 12)
  _ = viewer.press("\t{down}")
  expect viewer.press("  " + right.repeat(7) + down.repeat(9)).contains("Finn copies Noor.")
  _ = viewer.press("\r")
  expect eighth_move(edit viewer, ["Dev", "Ivo", "Finn"]) == ["habit", "habit", "▁"]
}
