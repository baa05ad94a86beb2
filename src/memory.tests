import ./samples { link, slip_by }

fn after_copies(start: Memory?, version: Version, copies: Int) -> Memory {
  var memory = practiced(start, version, :copying)
  for _ in 1..copies { memory = practiced(memory, version, :copying) }
  memory
}

test "a beginner is sure after four copies, right or wrong" {
  version = each(Version.right, slip_by(3))
  expect not after_copies(none, version, 3).is_sure()
  expect after_copies(none, version, 4) == Memory { version, strength: 8 }
  expect after_copies(none, version, 4).is_sure()
}

test "one wrong copy doesn't replace a move that's well known" {
  expect after_copies(Memory { version: :right, strength: 6 }, slip_by(3), 1)
    == Memory { version: :right, strength: 4 }
}

test "the firmest wrong habit is unlearned in five copies" {
  habit = Memory { version: slip_by(3), strength: 10 }
  expect after_copies(habit, :right, 4).version == slip_by(3)
  expect after_copies(habit, :right, 5) == Memory { version: :right, strength: 1 }
}

test "a remembered mistake keeps its origin when someone else's looks the same" {
  expect after_copies(Memory { version: slip_by(3), strength: 2 }, slip_by(7), 1)
    == Memory { version: slip_by(3), strength: 4 }
}

test "copying adds to a mistake's history, and leaves its origin alone" {
  (second, third) = (link(4), link(5, morning: 2))
  expect slip_by(3).copied_by(second).copied_by(third)
    == :wrong(Mistake { origin: link(3), copiers: [second, third] })
  expect Version.right.copied_by(second) == :right
}
