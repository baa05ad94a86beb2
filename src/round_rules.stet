// The rules that every Round is proved to obey, and what follows from them. Nothing here is built.
// Some of it looks like the code in round.stet, and is kept apart so that one slip can't change
// both.
part of round

spec fn has_fair_cue(people: [Performer], actions: [Action?], who: Int) -> Bool {
  action = actions[who] else return true
  is_fair(action.cue, people, actions, who)
}

// A learner copies only someone in view who has already started, and otherwise needs a memory.
// Those who know the move by heart, or are sure of it, start on the count, and nobody else does.
spec fn is_fair(cue: Cue, people: [Performer], actions: [Action?], who: Int) -> Bool {
  knowledge = people[who].knowledge
  match cue.source {
    :heart => knowledge is :by_heart and cue.start == 0
    :habit => trusts_habit(people, who) and cue.start == 0
    :guess => knowledge is :remembered(_)
      and not trusts_habit(people, who)
      and cue.start == gives_up_at(people, who)
    :model(model) => model < people.size
      and is_in_view(people, who, model)
      and actions[model] is some(example)
      and is_looking_at(people, who, example.cue.start)
      and example.cue.start < cue.start
      and cue.start == example.cue.start + reaction_time(people[who], people[model])
  }
}

pub spec fn trusts_habit(people: [Performer], who: Int) -> Bool {
  people[who].knowledge is :remembered(kept)
    and kept.strength >= memory.sure_strength
    and (kept.version is :right or not sees_close_teacher(people, who))
}

spec fn sees_close_teacher(people: [Performer], who: Int) -> Bool {
  any other in 0..people.size {
    is_close_teacher(people[who], people[other]) and is_in_view(people, who, other)
  }
}

// When someone with a hazy memory stops hoping for a model. The 4 is written out, so that changing
// the code's fails a proof.
pub spec fn gives_up_at(people: [Performer], who: Int) -> Int {
  require 0 <= who < people.size
  claim result >= 1

  people[who].patience
    + 4 * range_list(0, people.size).count(other => is_in_view(people, who, other))
}

// Whether someone would follow a model who started at this time.
spec fn is_looking_at(people: [Performer], who: Int, time: Int) -> Bool {
  match people[who].knowledge {
    :by_heart => false
    :remembered(_) => not trusts_habit(people, who) and time < gives_up_at(people, who)
    :nothing => true
  }
}

// Nobody ignores a model who starts while they're looking for one, except for another that they
// notice at least as soon. Of two that they notice together, they follow the first in the group.
spec fn follows_first_noticed(people: [Performer], actions: [Action?], who: Int) -> Bool {
  action = actions[who] else return true
  is_first_noticed(action.cue, people, actions, who)
}

spec fn is_first_noticed(cue: Cue, people: [Performer], actions: [Action?], who: Int) -> Bool {
  every other in 0..people.size {
    if could_follow(people, actions, who, other) and actions[other] is some(example) {
      is_preferred(cue, other, example.cue.start + reaction_time(people[who], people[other]))
    }
  }
}

spec fn is_preferred(cue: Cue, other: Int, noticed_at: Int) -> Bool {
  cue.source is :model(model)
    and (cue.start < noticed_at or (cue.start == noticed_at and model <= other))
}

spec fn could_follow(people: [Performer], actions: [Action?], who: Int, other: Int) -> Bool {
  actions[other] is some(example)
    and is_in_view(people, who, other)
    and is_looking_at(people, who, example.cue.start)
}

// Going by those who have started so far, `who` has no cue that's earlier than `time`.
spec fn has_no_cue_before(people: [Performer], actions: [Action?], who: Int, time: Int) -> Bool {
  every cue: Cue {
    if is_fair(cue, people, actions, who) and is_first_noticed(cue, people, actions, who) {
      time <= cue.start
    }
  }
}

// A mistake is either made afresh, out of an example that was right, and names its maker, or else
// it has the history of the one that it came from.
spec fn has_true_history(people: [Performer], actions: [Action?], who: Int, morning: Int) -> Bool {
  action = actions[who] else return true
  facing = people[who].facing
  match action.cue.source {
    :heart => action.version is :right
    :habit | :guess => people[who].knowledge is :remembered(kept)
      and if kept.version is :right {
        is_right_or_first(action.version, who, morning, facing)
      } else {
        action.version == kept.version
      }
    :model(model) => model < actions.size
      and actions[model] is some(example)
      and match example.version {
        :right => is_right_or_first(action.version, who, morning, facing)
        :wrong(seen) => action.version is :wrong(made) and extends(made, seen, who, morning, facing)
      }
  }
}

spec fn is_right_or_first(version: Version, who: Int, morning: Int, facing: Facing) -> Bool {
  :wrong(made) = version else return true
  is_link_to(made.origin, who, morning, facing) and made.copiers.size == 0
}

spec fn extends(made: Mistake, seen: Mistake, who: Int, morning: Int, facing: Facing) -> Bool {
  made.origin == seen.origin
    and made.copiers.last() is some(last)
    and is_link_to(last, who, morning, facing)
    and made.copiers == seen.copiers + [last]
}

spec fn is_link_to(link: Link, who: Int, morning: Int, facing: Facing) -> Bool {
  link.person == who and link.morning == morning and link.facing == facing
}

// A sure memory is never forgotten, and a close teacher is never misread.
spec fn slips_only_at_risk(people: [Performer], actions: [Action?], who: Int) -> Bool {
  action = actions[who] else return true
  match action.cue.source {
    :heart | :guess => true
    :habit => people[who].knowledge is :remembered(kept) and action.version == kept.version
    :model(model) => model < people.size
      and if is_close_teacher(people[who], people[model]) { action.version is :right }
  }
}

spec fn slips_only_by_luck(people: [Performer], actions: [Action?], who: Int) -> Bool {
  people[who].luck < best_luck or not is_new_slip(people, actions, who)
}

// They do the move wrong, though what they go by is right.
spec fn is_new_slip(people: [Performer], actions: [Action?], who: Int) -> Bool {
  action = actions[who] else return false
  action.version is :wrong(_) and match action.cue.source {
    :heart => true
    :habit | :guess => people[who].knowledge is :remembered(kept) and kept.version is :right
    :model(model) => actions.get(model) is some(some(example)) and example.version is :right
  }
}

pub spec fn has_no_new_slip(round: Round) -> Bool {
  every who in 0..round.people.size { not is_new_slip(round.people, round.actions, who) }
}

spec fn has_nothing_to_go_by(people: [Performer], actions: [Action?], who: Int) -> Bool {
  people[who].knowledge is :nothing and every other in 0..people.size {
    actions[other] is none or not is_in_view(people, who, other)
  }
}

pub spec fn is_in_view(people: [Performer], who: Int, other: Int) -> Bool {
  has_view_of(people, who, people[other].spot)
}

pub spec fn has_view_of(people: [Performer], who: Int, spot: Spot) -> Bool {
  lawn.is_in_front(people[who].spot, people[who].facing, spot)
    and every body in people { not lawn.is_in_the_way(people[who].spot, spot, body.spot) }
}

// A hazy memory is a last resort. It's used late, and only if nobody in view has moved by then.
pub proof fn nobody_guesses_while_a_model_moves(round: Round, who: Size, other: Size) {
  require who < round.people.size, other < round.people.size
  claim if round.actions[who] is some(done) and done.cue.source is :guess {
    done.cue.start > 0
      and if round.actions[other] is some(example) and example.cue.start < done.cue.start {
        not is_in_view(round.people, who, other)
      }
  }
}

pub proof fn only_the_sure_start_on_the_count(round: Round, who: Size) {
  require who < round.people.size
  claim if round.actions[who] is some(done) and done.cue.start == 0 {
    match round.people[who].knowledge {
      :by_heart => true
      :remembered(kept) => kept.strength >= memory.sure_strength
      :nothing => false
    }
  }
}

// Whatever someone remembers, and whoever else they can see, a close teacher puts them right. The
// distance is written out, so that this doesn't rest on `is_close_teacher`.
pub proof fn a_close_teacher_is_enough(round: Round, who: Size, teacher: Size) {
  require who < round.people.size, teacher < round.people.size
  require round.people[teacher].knowledge is :by_heart
  require round.people[who].spot.distance_squared(round.people[teacher].spot) <= 5
  claim if is_in_view(round.people, who, teacher) {
    round.actions[who] is some(done) and done.version is :right
  }
}
