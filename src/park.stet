// The group from one morning to the next: how a morning is practiced, and how one is forecast. The
// terms that the claims use are in park_rules.stet.
part park_progress, park_rules, park_setup

import random { Rng }
import ./group { Formation, Person, Teacher }
import ./history
import ./lawn { Facing, Spot }
import ./learning
import ./memory { Memory }
import ./round { Knowledge, Luck, Patience, Performer, Round, best_luck, has_no_new_slip }
import ./routine { Count, Move, Routine }

// `knowledge` has an item for each move of the routine.
data Mind { patience: Patience, knowledge: List<Knowledge> } where knowledge.size == routine.length

// A round for each move of the routine.
pub type Morning = List<Round> where it.size == routine.length

pub type Park {
  pub readonly routine: Routine,
  pub readonly formation: Formation,
  pub readonly mornings_done: Size = 0,
  minds: List<Mind>,
  rng: Rng,
  pub readonly past: ProofOnly<List<List<Round>>> = proof_only([]),  // every morning so far
}
  claim @minds.size == group.size
  claim every person in 0..group.size { is_mind_of(person, @minds[person]) }
  claim @past.size == @mornings_done
  claim history.is_same_group(@past, @formation.spots)

  // Every mistake that's remembered leads back, through copies that really happened, to its maker.
  claim every count in 0..routine.length {
    every person in 0..group.size {
      history.is_memory_traced(@minds[person].knowledge[count], person, @past, count)
    }
  }

  // So does every one that was made on the last morning.
  claim if @past.last() is some(morning) { history.is_morning_traced(morning, @past) }

  // A mistake is only as firm as copying has made it.
  claim every count in 0..routine.length {
    every person in 0..group.size {
      learning.is_earned(@minds[person].knowledge[count], wrong_copies(@past, person, count))
    }
  }

  // What's known at the end of one morning is what's known at the start of the next, and nothing
  // that's done in between changes its luck.
  claim every method except [practice, perform] { knows_the_same(old self, self) }

pub fn Park.knowledge(self, person: Person, count: Count) -> read Knowledge {
  @minds[person].knowledge[count]
}

pub fn Park.move_teacher(edit self, teacher: Teacher, toward: Facing) {
  @formation.move_teacher(teacher, toward)
}

pub fn Park.place_teacher(edit self, teacher: Teacher, spot: Spot) {
  proved require @formation.has_room_for(teacher, spot)
  claim is_moved(old self, teacher, spot, self)

  @formation.place_teacher(teacher, spot)
}

// Goes through the routine once. Everyone learns from what they do.
pub fn Park.practice(edit self) -> Morning {
  claim @formation == old @formation and @routine == old @routine
  claim @mornings_done == old @mornings_done + 1
  claim is_next_morning(old self, result)
  claim every count in 0..routine.length {
    every person in 0..group.size {
      learning.is_carried(result[count], person, @minds[person].knowledge[count])
    }
  }

  // Every mistake that's made can be traced too.
  claim @past == old @past + [result]
  claim history.is_morning_traced(result, @past)

  // The teachers do every move right, and on the count.
  claim every count in 0..routine.length {
    every teacher in 0..group.teacher_count {
      result[count].actions[teacher] is some(done)
        and done.version is :right
        and done.cue.start == 0
    }
  }

  morning = @perform()

  // Learning keeps either the old memory or what was done, so it's enough that both can be traced.
  proof history.morning_keeps_traces(@past, morning)

  for person in 0..group.size {
    invariant @minds.size == group.size
    invariant every later in person..group.size { @minds[later] == (old @minds)[later] }
    invariant every count in 0..routine.length {
      every earlier in 0..person {
        learning.is_carried(morning[count], earlier, @minds[earlier].knowledge[count])
      }
    }

    @minds[person].learn_from(morning, person)
  }

  @mornings_done += 1
  @past = proof_only(@past + [morning])
  morning
}

fn Park.perform(edit self) -> Morning {
  claim identical(self, Park { ..old self, rng: @rng })
  claim is_next_morning(old self, result)

  lucks =
    List.filled_by(routine.length, _ => List.filled_by(group.size, _ => Luck(@rng.below(100))))
  @morning_with(lucks)
}

// No move comes up twice, so nothing that's learned in a morning is needed before the next. `lucks`
// is by move, and then by person.
fn Park.morning_with(self, lucks: [List<Luck>]) -> Morning {
  claim is_next_morning(self, result)
  claim every count in 0..routine.length { has_lucks(result[count], lucks[count]) }

  var rounds = List<Round>(), facings = List.filled(group.size, routine.opening_facing)
  for count in 0..routine.length {
    invariant rounds.size == count and facings.size == group.size
    invariant is_next_morning(self, rounds)
    invariant every earlier in 0..count { has_lucks(rounds[earlier], lucks[earlier]) }
    invariant every person in 0..group.size {
      facings[person] == facing_after(@routine, rounds, count, person)
    }

    this_round = @round_for(count, facings, lucks[count])
    facings = List.filled_by(group.size, person => {
      done = this_round.actions[person] else return facings[person]
      @routine[count].as_done(done.version).facing_after(facings[person])
    })

    rounds.push(this_round)
  }

  rounds
}

fn Park.round_for(self, count: Count, facings: [Facing], lucks: [Luck]) -> Round {
  claim is_set_in(self, count, result) and has_lucks(result, lucks)
  claim every person in 0..group.size { result.people[person].facing == facings[person] }

  performers = List.filled_by(group.size, person => Performer {
    spot: @formation.spots[person],
    facing: facings[person],
    knowledge: @minds[person].knowledge[count],
    patience: @minds[person].patience,
    luck: lucks[person],
  })

  Round(performers, @mornings_done + 1)
}

fn Mind.learn_from(edit self, morning: Morning, person: Person) {
  proved require every count in 0..routine.length {
    morning[count].people.size == group.size
      and morning[count].people[person].knowledge == @knowledge[count]
  }

  claim every count in 0..routine.length {
    learning.is_carried(morning[count], person, @knowledge[count])
  }

  for count in 0..routine.length {
    done = morning[count].actions[person] else continue
    learning.learn(edit @knowledge[count], done)
  }
}

// How the next morning would go if nobody made a new slip.
pub fn Park.forecast(self) -> Morning {
  claim is_forecast(self, result)

  @morning_with(List.filled(routine.length, List.filled(group.size, best_luck)))
}

// How a move would spread if everyone faced this way, and no learner remembered it.
pub fn Park.preview(self, facing: Facing) -> Round {
  performers = List.filled_by(group.size, person => Performer {
    spot: @formation.spots[person],
    facing,
    knowledge: if group.is_teacher(person) { :by_heart } else { :nothing },
  })

  Round(performers, @mornings_done + 1)
}
