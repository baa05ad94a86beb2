import ./memory { Link, Mistake }
import ./round { Cue, Source }

const slip: Version = :wrong(Mistake { origin: Link { person: 3, morning: 1 } })

fn recalls(take version: Version, strength: memory.Strength) -> Knowledge {
  :remembered(Memory { version, strength })
}

fn after(take before: Knowledge, source: Source, take version: Version) -> Knowledge {
  var knowledge = before
  learn(edit knowledge, Action { cue: Cue { start: 9, source }, version })
  knowledge
}

test "going by memory counts half as much as copying" {
  version = each(Version.right, slip)
  expect after(recalls(version, 3), :model(0), version) == recalls(version, 5)
  expect after(recalls(version, 3), :guess, version) == recalls(version, 4)
  expect after(recalls(version, 8), :habit, version) == recalls(version, 9)
}

test "a wrong guess replaces a memory, and a wrong copy only wears it down" {
  expect after(recalls(:right, 5), :guess, slip) == recalls(slip, 5)
  expect after(recalls(:right, 5), :model(0), slip) == recalls(:right, 3)
}
