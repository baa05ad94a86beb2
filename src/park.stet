// The group from one morning to the next.
import random { Rng }
import ./group { Formation, Person, Teacher }
import ./history
import ./lawn { Facing, Spot }
import ./learning
import ./memory { Memory }
import ./round { Knowledge, Luck, Patience, Performer, Round, best_luck, has_no_new_slip }
import ./routine { Count, Move, Routine }

// The last few in the group have never been before. The other learners have hazy memories.
const newcomer_count = 4

// `knowledge` has an item for each move of the routine.
data Mind { patience: Patience, knowledge: List<Knowledge> } where knowledge.size == routine.length

// A round for each move of the routine.
pub type Morning = List<Round> where it.size == routine.length

pub type Park {
  pub readonly routine: Routine,
  pub readonly formation: Formation,
  pub readonly mornings_done: Size = 0,
  minds: List<Mind>,
  rng: Rng,
  // every morning that has been practiced
  pub readonly past: ProofOnly<List<List<Round>>> = proof_only([]),
}
  claim @minds.size == group.size
  claim every person in 0..group.size { is_mind_of(person, @minds[person]) }
  claim @past.size == @mornings_done
  claim history.is_same_group(@past, @formation.spots)

  // Every mistake that's remembered leads back, through copies that really happened, to its maker.
  claim every count in 0..routine.length {
    every person in 0..group.size {
      history.is_memory_traced(@minds[person].knowledge[count], person, @past, count)
    }
  }

  // So does every one that was made on the last morning.
  claim if @past.last() is some(morning) { history.is_morning_traced(morning, @past) }

  // A mistake is only as firm as copying has made it.
  claim every count in 0..routine.length {
    every person in 0..group.size {
      learning.is_earned(@minds[person].knowledge[count], wrong_copies(@past, person, count))
    }
  }

  // What's known at the end of one morning is what's known at the start of the next, and nothing
  // that's done in between changes its luck.
  claim every method except [practice, perform] { knows_the_same(old self, self) }

pub spec fn knows_the_same(before: Park, after: Park) -> Bool {
  after.minds == before.minds
    and after.mornings_done == before.mornings_done
    and after.routine == before.routine
    and after.past == before.past
    and identical(after.rng, before.rng)
}

// The teachers know every move by heart, and nobody else knows any that way.
spec fn is_mind_of(person: Int, mind: Mind) -> Bool {
  every count in 0..routine.length {
    (mind.knowledge[count] is :by_heart) == (person < group.teacher_count)
  }
}

// On how many of these mornings someone copied this move wrong.
spec fn wrong_copies(past: [List<Round>], person: Int, count: Int) -> Int {
  past.count(
    morning => morning.get(count) is some(round)
      and round.actions.get(person) is some(action)
      and learning.is_wrong_copy(action)
  )
}

// Nobody is sure of a wrong move without having copied it wrong at least four times.
pub proof fn a_wrong_habit_takes_four_copies(park: Park, person: Person, count: Count) {
  claim if park.knowledge(person, count) is :remembered(kept) and kept.is_sure() {
    kept.version is :right or wrong_copies(park.past, person, count) >= 4
  }
}

spec fn has_no_mistakes(mind: Mind) -> Bool {
  every known in mind.knowledge {
    if known is :remembered(kept) { kept.version is :right }
  }
}

pub fn Park.new(seed: Int) -> Park {
  var rng = random.new(seed)
  moves = routine.invent(edit rng)
  formation = Formation(edit rng)
  var minds = List<Mind>()
  for person in 0..group.size {
    invariant minds.size == person

    minds.push(Mind(person, moves, edit rng))
  }

  Park { routine: moves, formation, minds, rng }
}

fn Mind.new(person: Person, moves: Routine, edit rng: Rng) -> Mind {
  claim is_mind_of(person, result) and has_no_mistakes(result)

  patience = rng.between(7, 10)
  var knowledge = List<Knowledge>()
  for move in moves { knowledge.push(first_knowledge(person, move, edit rng)) }
  Mind { patience, knowledge }
}

// The turns are the easiest part to remember.
fn first_knowledge(person: Person, move: Move, edit rng: Rng) -> Knowledge {
  if group.is_teacher(person) { return :by_heart }
  if person >= group.size - newcomer_count { return :nothing }
  if not rng.chance(if move is :turn(_) { 0.8 } else { 0.3 }) { return :nothing }
  :remembered(Memory { version: :right, strength: rng.between(1, 3) })
}

pub fn Park.knowledge(self, person: Person, count: Count) -> read Knowledge {
  @minds[person].knowledge[count]
}

pub fn Park.move_teacher(edit self, teacher: Teacher, toward: Facing) {
  @formation.move_teacher(teacher, toward)
}

pub fn Park.place_teacher(edit self, teacher: Teacher, spot: Spot) {
  proved require @formation.has_room_for(teacher, spot)
  claim is_moved(old self, teacher, spot, self)

  @formation.place_teacher(teacher, spot)
}

// The two are alike, except that afterward this teacher is on this spot.
pub spec fn is_moved(before: Park, teacher: Teacher, spot: Spot, after: Park) -> Bool {
  knows_the_same(before, after) and every person in 0..group.size {
    after.formation.spots[person]
      == if person == teacher { spot } else { before.formation.spots[person] }
  }
}

// How a move would spread if everyone faced this way, and no learner remembered it.
pub fn Park.preview(self, facing: Facing) -> Round {
  performers = List.filled_by(group.size, person => Performer {
    spot: @formation.spots[person],
    facing,
    knowledge: if group.is_teacher(person) { :by_heart } else { :nothing },
  })

  Round(performers, @mornings_done + 1)
}

// Goes through the routine once. Everyone learns from what they do.
pub fn Park.practice(edit self) -> Morning {
  claim @formation == old @formation and @routine == old @routine
  claim @mornings_done == old @mornings_done + 1
  claim is_next_morning(old self, result)
  claim every count in 0..routine.length {
    every person in 0..group.size {
      learning.is_carried(result[count], person, @minds[person].knowledge[count])
    }
  }

  // Every mistake that's made can be traced too.
  claim @past == old @past + [result]
  claim history.is_morning_traced(result, @past)

  // The teachers do every move right, and on the count.
  claim every count in 0..routine.length {
    every teacher in 0..group.teacher_count {
      result[count].actions[teacher] is some(done)
        and done.version is :right
        and done.cue.start == 0
    }
  }

  morning = @perform()

  // Learning keeps either the old memory or what was done, so it's enough that both can be traced.
  proof history.morning_keeps_traces(@past, morning)

  for person in 0..group.size {
    invariant @minds.size == group.size
    invariant every later in person..group.size { @minds[later] == (old @minds)[later] }
    invariant every count in 0..routine.length {
      every earlier in 0..person {
        learning.is_carried(morning[count], earlier, @minds[earlier].knowledge[count])
      }
    }

    @minds[person].learn_from(morning, person)
  }

  @mornings_done += 1
  @past = proof_only(@past + [morning])
  morning
}

// Each move of the morning starts from where people stand, what they knew at dawn, and the way that
// the last move left them facing.
pub spec fn is_next_morning(park: Park, rounds: [Round]) -> Bool {
  (every count in 0..rounds.size { is_set_in(park, count, rounds[count]) })
    and every count in 0..rounds.size {
      every person in 0..group.size {
        rounds[count].people[person].facing == facing_after(park.routine, rounds, count, person)
      }
    }
}

spec fn is_set_in(park: Park, count: Int, round: Round) -> Bool {
  round.morning == park.mornings_done + 1
    and round.people.size == group.size
    and every person in 0..group.size {
      round.people[person].spot == park.formation.spots[person]
        and round.people[person].knowledge == park.minds[person].knowledge[count]
        and round.people[person].patience == park.minds[person].patience
    }
}

// How someone faces once this many moves are done. Only a turn that they make changes it. The
// opening facing and a wrong turn are written out, so that this doesn't rest on routine.stet's.
spec fn facing_after(moves: [Move], rounds: [Round], moves_done: Int, person: Int) -> Facing {
  if moves_done == 0 { return :north }
  last = rounds[moves_done - 1]
  if moves[moves_done - 1] is :turn(toward) and last.actions[person] is some(done) {
    if done.version is :right { toward } else { toward.opposite() }
  } else {
    last.people[person].facing
  }
}

// How the next morning would go if nobody made a new slip.
pub fn Park.forecast(self) -> Morning {
  claim is_forecast(self, result)

  @morning_with(List.filled(routine.length, List.filled(group.size, best_luck)))
}

pub spec fn is_forecast(park: Park, morning: Morning) -> Bool {
  is_next_morning(park, morning) and every round in morning { has_no_new_slip(round) }
}

fn Park.perform(edit self) -> Morning {
  claim identical(self, Park { ..old self, rng: @rng })
  claim is_next_morning(old self, result)

  lucks =
    List.filled_by(routine.length, _ => List.filled_by(group.size, _ => Luck(@rng.below(100))))
  @morning_with(lucks)
}

// No move comes up twice, so nothing that's learned in a morning is needed before the next. `lucks`
// is by move, and then by person.
fn Park.morning_with(self, lucks: [List<Luck>]) -> Morning {
  claim is_next_morning(self, result)
  claim every count in 0..routine.length { has_lucks(result[count], lucks[count]) }

  var rounds = List<Round>(), facings = List.filled(group.size, routine.opening_facing)
  for count in 0..routine.length {
    invariant rounds.size == count and facings.size == group.size
    invariant is_next_morning(self, rounds)
    invariant every earlier in 0..count { has_lucks(rounds[earlier], lucks[earlier]) }
    invariant every person in 0..group.size {
      facings[person] == facing_after(@routine, rounds, count, person)
    }

    this_round = @round_for(count, facings, lucks[count])
    facings = List.filled_by(group.size, person => {
      done = this_round.actions[person] else return facings[person]
      @routine[count].as_done(done.version).facing_after(facings[person])
    })

    rounds.push(this_round)
  }

  rounds
}

spec fn has_lucks(round: Round, lucks: [Luck]) -> Bool {
  every person in 0..round.people.size { lucks.get(person) == round.people[person].luck }
}

fn Park.round_for(self, count: Count, facings: [Facing], lucks: [Luck]) -> Round {
  claim is_set_in(self, count, result) and has_lucks(result, lucks)
  claim every person in 0..group.size { result.people[person].facing == facings[person] }

  performers = List.filled_by(group.size, person => Performer {
    spot: @formation.spots[person],
    facing: facings[person],
    knowledge: @minds[person].knowledge[count],
    patience: @minds[person].patience,
    luck: lucks[person],
  })

  Round(performers, @mornings_done + 1)
}

fn Mind.learn_from(edit self, morning: Morning, person: Person) {
  proved require every count in 0..routine.length {
    morning[count].people.size == group.size
      and morning[count].people[person].knowledge == @knowledge[count]
  }

  claim every count in 0..routine.length {
    learning.is_carried(morning[count], person, @knowledge[count])
  }

  for count in 0..routine.length {
    done = morning[count].actions[person] else continue
    learning.learn(edit @knowledge[count], done)
  }
}

// Of all the learners' moves, how many they're sure of.
pub data Progress { right: Size = 0, wrong: Size = 0 }

pub const moves_to_learn = (group.size - group.teacher_count) * routine.length

// Every learner is sure of every move, and has it right.
pub spec fn has_learned_it_all(park: Park) -> Bool {
  every person in group.teacher_count..group.size {
    every known in park.minds[person].knowledge { is_sure_and_right(known) }
  }
}

spec fn is_sure_and_right(known: Knowledge) -> Bool {
  known is :remembered(kept) and kept.strength >= memory.sure_strength and kept.version is :right
}

pub fn Park.progress(self) -> Progress {
  claim (result.right == moves_to_learn) == has_learned_it_all(self)

  var progress = Progress {}
  for person, mind in @minds {
    spec most = max(person - group.teacher_count, 0) * routine.length

    invariant progress.right <= most
    invariant (progress.right == most) == every earlier in group.teacher_count..person {
      every known in @minds[earlier].knowledge { is_sure_and_right(known) }
    }

    spec before = progress.right
    for count, knowledge in mind.knowledge {
      invariant progress.right
        == before + mind.knowledge[..count].count(known => is_sure_and_right(known))

      :remembered(kept) = knowledge else continue
      if not kept.is_sure() { continue }
      if kept.version.is_right() { progress.right += 1 } else { progress.wrong += 1 }
    }
  }

  progress
}
