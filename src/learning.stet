// What doing a move leaves someone knowing.
import ./memory { Memory, Practice, Version }
import ./round { Action, Knowledge, Round }

pub fn learn(edit knowledge: Knowledge, done: Action) {
  claim has_learned(old knowledge, done, knowledge)
  claim (knowledge is :by_heart) == (old knowledge is :by_heart)
  claim knowledge is not :nothing

  // Nothing is remembered that wasn't done, and a mistake's history is kept as it was.
  claim if knowledge is :remembered(now) {
    now.version == done.version
      or (old knowledge is :remembered(before) and now.version == before.version)
  }

  practice: Practice = if done.cue.source is :model(_) { :copying } else { :recalling }
  knowledge = match knowledge {
    :by_heart => :by_heart
    :nothing => :remembered(memory.practiced(none, done.version, practice))
    // Only copying makes a mistake any firmer.
    :remembered(kept) if practice is :recalling and not kept.version.is_right() => :remembered(kept)
    // Someone who misremembers a move doesn't know it, so from then on that's how they recall it.
    :remembered(_) if practice is :recalling and not done.version.is_right() => {
      :remembered(Memory { version: done.version, strength: memory.min_strength })
    }
    :remembered(kept) => :remembered(memory.practiced(kept, done.version, practice))
  }
}

// The whole rule. Its numbers are written out, so that it doesn't rest on memory.stet's.
pub spec fn has_learned(before: Knowledge, done: Action, after: Knowledge) -> Bool {
  is_copy = done.cue.source is :model(_)
  gain = if is_copy { 2 } else { 1 }
  match before {
    :by_heart => after is :by_heart
    :nothing => remembers(after, done.version, gain)
    :remembered(kept) => if not is_copy and kept.version is :wrong(_) {
      after == before
    } else if not is_copy and done.version is :wrong(_) {
      remembers(after, done.version, 1)
    } else if (kept.version is :right) == (done.version is :right) {
      remembers(after, kept.version, min(kept.strength + gain, 10))
    } else if kept.strength > gain {
      remembers(after, kept.version, kept.strength - gain)
    } else {
      remembers(after, done.version, 1)
    }
  }
}

// Whether this is what someone takes away from a round. Waiting teaches them nothing.
pub spec fn is_carried(round: Round, person: Int, after: Knowledge) -> Bool {
  before = round.people[person].knowledge
  done = round.actions[person] else return after == before
  has_learned(before, done, after)
}

// They followed a model, and did the move wrong, whether the model did or they misread it.
pub spec fn is_wrong_copy(action: Action?) -> Bool {
  action is some(done) and done.cue.source is :model(_) and done.version is :wrong(_)
}

// A mistake is no firmer than a guess and this many wrong copies can make it. The numbers are
// written out here too.
pub spec fn is_earned(known: Knowledge, wrong_copies: Int) -> Bool {
  if known is :remembered(kept) and kept.version is :wrong(_) {
    kept.strength <= 1 + 2 * wrong_copies
  } else {
    true
  }
}

spec fn remembers(knowledge: Knowledge, version: Version, strength: Int) -> Bool {
  knowledge is :remembered(kept) and kept.version == version and kept.strength == strength
}

// `known` is what someone knew before each of `copies`, and then after the last. They're all right,
// or all wrong, but each wrong one may have its own history.
spec fn is_run_of_copies(known: [Knowledge], copies: [Action], is_right: Bool) -> Bool {
  known.size == copies.size + 1 and every i in 0..copies.size {
    copies[i].cue.source is :model(_)
      and (copies[i].version is :right) == is_right
      and has_learned(known[i], copies[i], known[i + 1])
  }
}

// Whatever a learner remembered before, nine copies make them sure of the way that they copied.
pub proof fn nine_copies_stick(known: [Knowledge], copies: [Action], is_right: Bool) {
  require copies.size == 9, is_run_of_copies(known, copies, is_right), known[0] is not :by_heart
  claim known[9] is :remembered(kept) and kept.is_sure() and kept.version.is_right() == is_right
}

pub proof fn a_beginner_needs_four_copies(known: [Knowledge], copies: [Action], is_right: Bool) {
  require copies.size == 4, is_run_of_copies(known, copies, is_right), known[0] is :nothing
  claim known[3] is :remembered(kept) and not kept.is_sure()
  claim known[4] is :remembered(kept) and kept.is_sure() and kept.version == copies[0].version
}
