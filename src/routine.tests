import random

fn routine_for(seed: Int) -> Routine {
  var rng = random.new(seed)
  invent(edit rng)
}

test "a routine faces every side, by quarter turns, and ends as it began" (seed: Int) {
  var facing = opening_facing, faced = Set<Facing>()
  moves = routine_for(seed)
  for count, move in moves {
    expect facing_before(moves, count) == facing
    next = move.facing_after(facing)
    if move is :turn(_) { expect next == facing.left() or next == facing.right() }
    facing = next
    faced.add(facing)
  }

  expect faced.size == 4 and facing == opening_facing
}

test "a routine has steps, pauses and turns, and repeats none" (seed: Int) {
  moves = routine_for(seed)
  expect moves.count(move => move is :step(_)) == 4
  expect moves.count(move => move is :pause(_)) == 5
  expect Set.of(moves.map(move => move.title())).size == 13
}

test "the seed decides the routine" {
  expect routine_for(1) == routine_for(1) and routine_for(1) != routine_for(2)
}

expect Move.turn(:east).mistaken().title() == "Turn to the pines"
