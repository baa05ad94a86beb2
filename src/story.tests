import ./lawn { Spot }
import ./round { Knowledge, Performer }
import ./samples { link, recalls }

fn in_line(y: lawn.Row, take knowledge: Knowledge, luck: round.Luck = 99) -> Performer {
  Performer { spot: Spot { x: 4, y }, facing: :north, knowledge, luck }
}

// Mei is at the back. Noor waits at the front, Otto guesses wrong, and Ada and Bo follow him.
fn muddle() -> Round {
  hazy = recalls(:right, 1)
  Round(
    [
      in_line(4, :by_heart),
      in_line(0, :nothing),
      in_line(1, hazy, 0),
      in_line(2, :nothing),
      in_line(3, :nothing),
    ],
    3,
  )
}

test "the group's story is told as it happens" {
  expect of_group(muddle(), :step(:left), 0) == ["Nobody has a follower."]
  expect of_group(muddle(), :step(:left), 30)
    == ["Leading: Otto (2)", "Waiting: Noor", "Mistake: Drift Right, from Otto on morning 3"]
}

test "nobody is counted as following, or as mistaken, before they start" {
  expect of_group(muddle(), :step(:left), 13) == ["Nobody has a follower.", "Waiting: Noor"]
  expect of_group(muddle(), :step(:left), 16)[0] == "Nobody has a follower."
  expect of_group(muddle(), :step(:left), 17)[0] == "Leading: Otto (1)"
}

test "two people who slip separately are both named" {
  hazy = recalls(:right, 1)
  beside = Performer { ..in_line(0, hazy, 0), spot: Spot { x: 5, y: 0 } }
  expect of_group(Round([in_line(0, hazy, 0), beside], 2), :step(:left), 30)[1]
    == "Mistake: Drift Right, from Mei on morning 2, Noor on morning 2"
}

test "one person's story traces their mistake" {
  expect of_person(muddle(), :step(:left), 4)
    == ["Bo copies Ada.", "Mistake: Drift Right, first made by Otto on morning 3 → Ada → Bo"]
  expect of_person(muddle(), :step(:left), 1)[0].starts_with("Noor waits")
}

test "a misreading isn't blamed on the model" {
  expect of_person(Round([in_line(0, :by_heart), in_line(4, :nothing, 0)], 1), :pause(:sun), 1) == [
    "Noor follows Mei, but misreads the move.",
    "Mistake: Carry Two Buckets, first made by Noor on morning 1",
  ]
}

test "a trail names each morning once" {
  expect trail(Mistake { origin: link(3, 2), copiers: [link(4, 5), link(5, 5)] })
    == "Ada on morning 2 → Bo on morning 5 → Cleo"
}
