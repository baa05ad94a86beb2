// The group from one morning to the next.
import random { Rng }
import ./group { Formation, Person, Teacher }
import ./lawn { Facing }
import ./learning
import ./memory { Memory, Version }
import ./round { Knowledge, Patience, Performer, Round }
import ./routine { Count, Move, Routine }

// The last few in the group have never been before. The other learners have hazy memories.
const newcomer_count = 4

// `knowledge` has an item for each move of the routine.
data Mind { patience: Patience, knowledge: List<Knowledge> }

// A round for each move of the routine.
pub type Morning = List<Round> where it.size == routine.length

pub type Park {
  pub readonly routine: Routine,
  pub readonly formation: Formation,
  pub readonly mornings_done: Size = 0,
  minds: List<Mind>,
  rng: Rng,
}

pub fn Park.new(seed: Int) -> Park {
  var rng = random.new(seed)
  moves = routine.invent(edit rng)
  formation = Formation(edit rng)
  minds = List.filled_by(group.size, person => Mind {
    patience: rng.between(7, 10),
    knowledge: moves.map(move => first_knowledge(person, move, edit rng)),
  })

  Park { routine: moves, formation, minds, rng }
}

// The turns are the easiest part to remember.
fn first_knowledge(person: Person, move: Move, edit rng: Rng) -> Knowledge {
  if group.is_teacher(person) { return :by_heart }
  if person >= group.size - newcomer_count { return :nothing }
  if not rng.chance(if move is :turn(_) { 0.8 } else { 0.3 }) { return :nothing }
  :remembered(Memory { version: :right, strength: rng.between(1, 3) })
}

pub fn Park.knowledge(self, person: Person, count: Count) -> read Knowledge {
  @minds[person].knowledge[count]
}

// The move that someone is seen to make, if they do this version of it.
pub fn Park.move_made(self, count: Count, version: Version) -> Move {
  if version.is_right() { @routine[count] } else { @routine[count].mistaken() }
}

pub fn Park.move_teacher(edit self, teacher: Teacher, toward: Facing) {
  @formation.move_teacher(teacher, toward)
}

// How a move would spread if everyone faced this way, and no learner remembered it.
pub fn Park.preview(self, facing: Facing) -> Round {
  performers = List.filled_by(group.size, person => Performer {
    spot: @formation.spots[person],
    facing,
    knowledge: if group.is_teacher(person) { :by_heart } else { :nothing },
  })

  Round(performers, @mornings_done + 1)
}

// Goes through the routine once. Everyone learns from what they do.
pub fn Park.practice(edit self) -> Morning {
  claim @formation == old @formation

  @mornings_done += 1
  var rounds = List<Round>(), facings = List.filled(group.size, routine.opening_facing)
  for count in 0..routine.length {
    performers = List.filled_by(group.size, person => Performer {
      spot: @formation.spots[person],
      facing: facings[person],
      knowledge: @minds[person].knowledge[count],
      patience: @minds[person].patience,
      luck: @rng.below(100),
    })

    this_round = Round(performers, @mornings_done)
    for person, action in this_round.actions {
      done = action else continue
      facings[person] = @move_made(count, done.version).facing_after(facings[person])
      learning.learn(edit @minds[person].knowledge[count], done)
    }

    rounds.push(this_round)
  }

  rounds
}

// Of all the learners' moves, how many they're sure of.
pub data Progress { right: Size = 0, wrong: Size = 0 }

pub const moves_to_learn = (group.size - group.teacher_count) * routine.length

pub fn Park.progress(self) -> Progress {
  var progress = Progress {}
  for mind in @minds {
    for knowledge in mind.knowledge {
      :remembered(kept) = knowledge else continue
      if not kept.is_sure() { continue }
      if kept.version.is_right() { progress.right += 1 } else { progress.wrong += 1 }
    }
  }

  progress
}
