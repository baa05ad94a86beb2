import random

fn formation_for(seed: Int) -> Formation {
  var rng = random.new(seed)
  Formation(edit rng)
}

expect names.size == size and Set.of(names.map(each_name => each_name[0])).size == size

test "there's room for a teacher just in front of every learner, on every side" (seed: Int) {
  learners = copy formation_for(seed).spots[teacher_count..]
  for spot in learners {
    for toward in Facing.all {
      ahead = spot.next(toward) else panic("a learner is on the edge")
      places = [some(ahead), ahead.next(toward.left()), ahead.next(toward.right())]
      expect places.any(place => place is some(free) and not learners.has(free))
    }
  }
}

test "a teacher walks around someone, and stops at the edge" {
  var formation = formation_for(1)
  for _ in 0..2 { formation.move_teacher(0, :east) }
  expect formation.spots[0] == Spot { x: 5, y: 0 }
  formation.move_teacher(0, :north)
  expect formation.spots[0] == Spot { x: 5, y: 0 }
}

test "a teacher stays put if the rest of the row is taken" {
  var formation = formation_for(1)
  for _ in 0..9 { formation.move_teacher(2, :east) }
  for _ in 0..9 { formation.move_teacher(1, :east) }
  expect formation.spots[1..3] == [Spot { x: 7, y: 0 }, Spot { x: 8, y: 0 }]
}
