import ./round { Cue, Source }
import ./samples { recalls, slip_by }

const slip = slip_by(3)

fn after(take before: Knowledge, source: Source, take version: Version) -> Knowledge {
  var knowledge = before
  learn(edit knowledge, Action { cue: Cue { start: 9, source }, version })
  knowledge
}

test "going by a right memory counts half as much as copying" {
  expect after(recalls(:right, 3), :model(0), :right) == recalls(:right, 5)
  expect after(recalls(:right, 3), :guess, :right) == recalls(:right, 4)
  expect after(recalls(:right, 8), :habit, :right) == recalls(:right, 9)
}

test "a wrong memory is strengthened by copying, and not by going by it" {
  expect after(recalls(slip, 3), :model(0), slip) == recalls(slip, 5)
  strength = each(1..=10)
  expect after(recalls(slip, strength), each(Source.guess, :habit), slip) == recalls(slip, strength)
}

test "a wrong guess replaces a memory with the faintest, and a wrong copy only wears it down" {
  expect after(recalls(:right, each(1..=7)), :guess, slip) == recalls(slip, 1)
  expect after(recalls(:right, 5), :model(0), slip) == recalls(:right, 3)
}
