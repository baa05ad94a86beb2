import ./samples { link }

test "every mistake that's made or remembered is listed once, under its origin, and no other" {
  var park = Park(each(1..=5))
  for _ in 0..8 {
    morning = park.practice()
    var expected = Set<(Int, Link, Int)>()
    for count, round in morning {
      for person, action in round.actions {
        if action?.version.origin() is some(origin) { expected.add((count, origin, person)) }
        if park.knowledge(person, count) is :remembered(kept) and kept.version is :wrong(mistake) {
          expected.add((count, mistake.origin, person))
        }
      }
    }

    listed = entries(park, morning)
    expect listed.sum(entry => entry.carriers.size) == expected.size
    expect listed.map(entry => -entry.carriers.size).is_sorted()
    for entry in listed {
      expect entry.carriers.all(person => expected.has((entry.count, entry.origin, person)))
    }
  }
}

test "histories that share a beginning make a tree" {
  histories: List<Mistake> = [
    Mistake { origin: link(0), copiers: [link(1), link(2)] },
    Mistake { origin: link(0), copiers: [link(1), link(3)] },
  ]

  expect Entry { count: 0, origin: link(0), histories }.hops() == [(0, 1), (1, 2), (1, 3)]
}
