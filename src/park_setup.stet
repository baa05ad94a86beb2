// A park before its first morning, and what its learners come with.
part of park

// The last few in the group have never been before. The other learners have hazy memories.
const newcomer_count = 4

pub fn Park.new(seed: Int) -> Park {
  var rng = random.new(seed)
  moves = routine.invent(edit rng)
  formation = Formation(edit rng)
  var minds = List<Mind>()
  for person in 0..group.size {
    invariant minds.size == person

    minds.push(Mind(person, moves, edit rng))
  }

  Park { routine: moves, formation, minds, rng }
}

fn Mind.new(person: Person, moves: Routine, edit rng: Rng) -> Mind {
  claim is_mind_of(person, result) and has_no_mistakes(result)

  patience = rng.between(7, 10)
  var knowledge = List<Knowledge>()
  for move in moves { knowledge.push(first_knowledge(person, move, edit rng)) }
  Mind { patience, knowledge }
}

// The turns are the easiest part to remember.
fn first_knowledge(person: Person, move: Move, edit rng: Rng) -> Knowledge {
  if group.is_teacher(person) { return :by_heart }
  if person >= group.size - newcomer_count { return :nothing }
  if not rng.chance(if move is :turn(_) { 0.8 } else { 0.3 }) { return :nothing }
  :remembered(Memory { version: :right, strength: rng.between(1, 3) })
}

spec fn has_no_mistakes(mind: Mind) -> Bool {
  every known in mind.knowledge {
    if known is :remembered(kept) { kept.version is :right }
  }
}
