// Why every mistake can be traced. First comes what it means for a history to be true, then why
// each morning keeps it so, and last why it still fits the lawn when it's drawn. Nothing here is
// built. `past` has every morning so far, each with a round for every move.
import ./group { Person }
import ./lawn { Facing, Spot }
import ./memory { Link, Mistake, Version }
import ./park { Morning, Park }
import ./round { Knowledge, Round }
import ./routine { Count }

// `person` has this version of the move. If it's wrong, its history starts with someone who really
// slipped, and goes from each model to someone who really copied them, until it ends with `person`.
// Each link has the way that its person really faced.
pub spec fn is_traced(version: Version, person: Int, past: [List<Round>], count: Int) -> Bool {
  :wrong(mistake) = version else return true
  slipped(mistake.origin, past, count)
    and link_at(mistake, mistake.copiers.size).person == person
    and every at in 0..mistake.copiers.size {
      copied(mistake.copiers[at], link_at(mistake, at), mistake.origin, past, count)
    }
}

pub spec fn is_memory_traced(
  known: Knowledge,
  person: Int,
  past: [List<Round>],
  count: Int,
) -> Bool {
  if known is :remembered(kept) { is_traced(kept.version, person, past, count) } else { true }
}

// Every mistake that was made on this morning can be traced.
pub spec fn is_morning_traced(morning: [Round], past: [List<Round>]) -> Bool {
  every count in 0..routine.length {
    every person in 0..group.size {
      if morning.get(count) is some(round) and round.actions.get(person) is some(some(done)) {
        is_traced(done.version, person, past, count)
      }
    }
  }
}

// Who had the mistake after it had been copied this many times.
pub spec fn link_at(mistake: Mistake, copies: Int) -> Link {
  if copies == 0 { mistake.origin } else { mistake.copiers[copies - 1] }
}

spec fn round_at(link: Link, past: [List<Round>], count: Int) -> Round? {
  morning = try past.get(link.morning - 1)
  round = try morning.get(count)
  if link.person < round.actions.size { round } else { none }
}

// They faced this way as the move began, that morning.
pub spec fn faced(link: Link, facing: Facing, past: [List<Round>], count: Int) -> Bool {
  round_at(link, past, count) is some(round) and round.people[link.person].facing == facing
}

// They did the move wrong that morning, though what they went by was right.
spec fn slipped(maker: Link, past: [List<Round>], count: Int) -> Bool {
  round = round_at(maker, past, count) else return false
  done = round.actions[maker.person] else return false
  done.version is :wrong(_) and faced(maker, maker.facing, past, count) and match done.cue.source {
    :heart => false
    :habit | :guess =>
      round.people[maker.person].knowledge is :remembered(kept) and kept.version is :right
    :model(model) => round.actions[model] is some(example) and example.version is :right
  }
}

// They followed `giver` that morning, who had the mistake by then, and both of them made it.
spec fn copied(copier: Link, giver: Link, origin: Link, past: [List<Round>], count: Int) -> Bool {
  round = round_at(copier, past, count) else return false
  done = round.actions[copier.person] else return false
  done.cue.source == :model(giver.person)
    and faced(copier, copier.facing, past, count)
    and giver.morning <= copier.morning
    and done.version.origin() == origin
    and round.actions[giver.person] is some(example)
    and example.version.origin() == origin
}

// Another morning makes no history false.
proof fn stays_traced(
  known: Knowledge,
  person: Int,
  past: [List<Round>],
  today: List<Round>,
  count: Int,
) {
  require is_memory_traced(known, person, past, count)
  claim is_memory_traced(known, person, past + [today], count)
}

// If the histories that people brought to today's round were true, so is that of what each one did.
// It goes back from learner to model, which ends because each model started earlier.
proof fn actions_are_traced(past: [List<Round>], count: Int, round: Round, person: Int) {
  require past.size == round.morning, past.size > 0
  require 0 <= count < past[past.size - 1].size, past[past.size - 1][count] == round
  require 0 <= person < round.people.size
  require every who in 0..round.people.size {
    is_memory_traced(round.people[who].knowledge, who, past, count)
  }

  claim if round.actions[person] is some(done) { is_traced(done.version, person, past, count) }
  decreases round.actions[person]?.cue.start else 0

  if round.actions[person] is some(done) and done.cue.source is :model(model) {
    actions_are_traced(past, count, round, model)
  }
}

// After another morning, what someone remembered before it can be traced, and so can what they did.
pub proof fn morning_is_traced(past: [List<Round>], today: List<Round>, count: Int, person: Int) {
  require 0 <= count < today.size, today[count].morning == past.size + 1
  require 0 <= person < today[count].people.size
  require every who in 0..today[count].people.size {
    is_memory_traced(today[count].people[who].knowledge, who, past, count)
  }

  claim is_memory_traced(today[count].people[person].knowledge, person, past + [today], count)
  claim if today[count].actions[person] is some(done) {
    is_traced(done.version, person, past + [today], count)
  }

  prove every who in 0..today[count].people.size {
    is_memory_traced(today[count].people[who].knowledge, who, past + [today], count)
  } by {
    stays_traced(today[count].people[who].knowledge, who, past, today, count)
  }

  actions_are_traced(past + [today], count, today[count], person)
}

// That's so of everyone, in every move.
pub proof fn morning_keeps_traces(past: [List<Round>], today: Morning) {
  require every round in today {
    round.morning == past.size + 1 and round.people.size == group.size
  }

  require every count in 0..routine.length {
    every who in 0..group.size {
      is_memory_traced(today[count].people[who].knowledge, who, past, count)
    }
  }

  claim every count in 0..routine.length {
    every person in 0..group.size {
      is_memory_traced(today[count].people[person].knowledge, person, past + [today], count)
        and if today[count].actions[person] is some(done) {
          is_traced(done.version, person, past + [today], count)
        }
    }
  } by {
    morning_is_traced(past, today, count, person)
  }
}

// The teachers have always known every move, and the learners have always stood on these spots.
pub spec fn is_same_group(past: [List<Round>], spots: [Spot]) -> Bool {
  spots.size == group.size and every morning in past {
    every round in morning {
      round.people.size == group.size and every person in 0..group.size {
        if person < group.teacher_count {
          round.people[person].knowledge is :by_heart
        } else {
          round.people[person].spot == spots[person]
        }
      }
    }
  }
}

// Each link has the way that its person really faced, and each copier faced the one before them.
pub spec fn has_true_facings(
  mistake: Mistake,
  past: [List<Round>],
  count: Int,
  spots: [Spot],
) -> Bool {
  mistake.origin.person < spots.size
    and faced(mistake.origin, mistake.origin.facing, past, count)
    and every at in 0..mistake.copiers.size {
      mistake.copiers[at].person < spots.size
        and link_at(mistake, at).person < spots.size
        and faced(mistake.copiers[at], mistake.copiers[at].facing, past, count)
        and lawn.is_in_front(
          spots[mistake.copiers[at].person],
          mistake.copiers[at].facing,
          spots[link_at(mistake, at).person],
        )
    }
}

// Only learners make mistakes, and they never change places, so a model who was in front still is.
pub proof fn facings_are_true(
  mistake: Mistake,
  person: Int,
  past: [List<Round>],
  count: Int,
  spots: [Spot],
) {
  require is_traced(:wrong(mistake), person, past, count), is_same_group(past, spots)
  claim has_true_facings(mistake, past, count, spots)
}

// Everyone in the history is a learner, and no learner stands between a copier and their model.
pub spec fn has_clear_lines(mistake: Mistake, spots: [Spot]) -> Bool {
  mistake.origin.person >= group.teacher_count and every at in 0..mistake.copiers.size {
    is_clear_line(link_at(mistake, at).person, mistake.copiers[at].person, spots)
  }
}

pub spec fn is_clear_line(model: Int, copier: Int, spots: [Spot]) -> Bool {
  group.teacher_count <= model < spots.size
    and group.teacher_count <= copier < spots.size
    and every learner in group.teacher_count..spots.size {
      not lawn.is_in_the_way(spots[copier], spots[model], spots[learner])
    }
}

pub proof fn lines_are_clear(
  mistake: Mistake,
  person: Int,
  past: [List<Round>],
  count: Int,
  spots: [Spot],
) {
  require is_traced(:wrong(mistake), person, past, count), is_same_group(past, spots)
  claim has_clear_lines(mistake, spots) and person >= group.teacher_count

  prove every at in 0..mistake.copiers.size {
    is_clear_line(link_at(mistake, at).person, mistake.copiers[at].person, spots)
  } by {
    line_is_clear(mistake.copiers[at], link_at(mistake, at), mistake.origin, past, count, spots)
  }
}

// Nobody was in the way when it was copied, and only the teachers can have moved since.
proof fn line_is_clear(
  copier: Link,
  giver: Link,
  origin: Link,
  past: [List<Round>],
  count: Int,
  spots: [Spot],
) {
  require copied(copier, giver, origin, past, count), is_same_group(past, spots)
  claim is_clear_line(giver.person, copier.person, spots)
}

pub spec fn is_latest(park: Park, morning: Morning) -> Bool { park.past.last() == morning }

// The history has the way that each person really faced, and the learners still stand so that each
// could see the one before them.
pub spec fn fits_the_lawn(park: Park, mistake: Mistake, count: Int) -> Bool {
  has_true_facings(mistake, park.past, count, park.formation.spots)
    and has_clear_lines(mistake, park.formation.spots)
}

// That's so of every mistake that's going around, and only learners have one.
pub proof fn mistakes_fit_the_lawn(
  park: Park,
  morning: Morning,
  count: Count,
  person: Person,
  mistake: Mistake,
) {
  require is_latest(park, morning)
  require has_mistake(park, morning, count, person, mistake)
  claim fits_the_lawn(park, mistake, count) and person >= group.teacher_count

  facings_are_true(mistake, person, park.past, count, park.formation.spots)
  lines_are_clear(mistake, person, park.past, count, park.formation.spots)
}

// They made this mistake that morning, or remember it now.
pub spec fn has_mistake(
  park: Park,
  morning: Morning,
  count: Count,
  person: Person,
  mistake: Mistake,
) -> Bool {
  (morning[count].actions.get(person) is some(some(done)) and done.version == :wrong(mistake))
    or (park.knowledge(person, count) is :remembered(kept) and kept.version == :wrong(mistake))
}

pub spec fn was_facing(park: Park, link: Link, count: Int, facing: Facing) -> Bool {
  faced(link, facing, park.past, count)
}
