// One move of the routine, as it spreads through the group: who starts when, on whose example, and
// whether they get it right.
import ./lawn { Facing, Spot }
import ./memory { Link, Memory, Mistake, Version }

// Times are in ticks after the count on which the move is due.
pub type Patience = Int where 1 <= it <= 20
pub type Luck = Int where 0 <= it < 100

// No risk is this high, so someone with this luck never slips.
pub const best_luck: Luck = 99

pub type Knowledge = by_heart | remembered(Memory) | nothing

// Someone who is about to do the move.
pub data Performer {
  spot: Spot,
  facing: Facing,
  knowledge: Knowledge,
  patience: Patience = 10,  // how long they hesitate over a hazy memory, with nobody in view
  luck: Luck = best_luck,   // they slip if this is below the risk of what they try
}

// What someone goes by. A `habit` is a sure memory, and a `guess` is a hazy one.
pub type Source = heart | habit | guess | model(Size)

pub data Cue { start: Size, source: Source }
pub data Action { cue: Cue, version: Version }

// `actions` has an item for each of `people`, which is none if they wait.
pub type Round {
  pub readonly morning: Size,
  pub readonly people: List<Performer>,
  pub readonly actions: List<Action?>,
}
  claim @actions.size == @people.size
  claim every who in 0..@people.size { has_fair_cue(@people, @actions, who) }
  claim every who in 0..@people.size { follows_first_noticed(@people, @actions, who) }
  claim every who in 0..@people.size { has_true_history(@people, @actions, who, @morning) }
  claim every who in 0..@people.size { slips_only_at_risk(@people, @actions, who) }
  claim every who in 0..@people.size { slips_only_by_luck(@people, @actions, who) }
  claim every who in 0..@people.size {
    (@actions[who] is none) == has_nothing_to_go_by(@people, @actions, who)
  }

spec fn has_fair_cue(people: [Performer], actions: [Action?], who: Int) -> Bool {
  action = actions[who] else return true
  is_fair(action.cue, people, actions, who)
}

// A learner copies only someone in view who has already started, and otherwise needs a memory.
// Those who know the move by heart, or are sure of it, start on the count, and nobody else does.
spec fn is_fair(cue: Cue, people: [Performer], actions: [Action?], who: Int) -> Bool {
  knowledge = people[who].knowledge
  match cue.source {
    :heart => knowledge is :by_heart and cue.start == 0
    :habit => trusts_habit(people, who) and cue.start == 0
    :guess => knowledge is :remembered(_)
      and not trusts_habit(people, who)
      and cue.start == gives_up_at(people, who)
    :model(model) => model < people.size
      and is_in_view(people, who, model)
      and actions[model] is some(example)
      and is_looking_at(people, who, example.cue.start)
      and example.cue.start < cue.start
      and cue.start == example.cue.start + reaction_time(people[who], people[model])
  }
}

pub spec fn trusts_habit(people: [Performer], who: Int) -> Bool {
  people[who].knowledge is :remembered(kept)
    and kept.strength >= memory.sure_strength
    and (kept.version is :right or not sees_close_teacher(people, who))
}

spec fn sees_close_teacher(people: [Performer], who: Int) -> Bool {
  any other in 0..people.size {
    is_close_teacher(people[who], people[other]) and is_in_view(people, who, other)
  }
}

// When someone with a hazy memory stops hoping for a model. The 4 is written out, so that changing
// the code's fails a proof.
pub spec fn gives_up_at(people: [Performer], who: Int) -> Int {
  require 0 <= who < people.size
  claim result >= 1

  people[who].patience
    + 4 * range_list(0, people.size).count(other => is_in_view(people, who, other))
}

// Whether someone would follow a model who started at this time.
spec fn is_looking_at(people: [Performer], who: Int, time: Int) -> Bool {
  match people[who].knowledge {
    :by_heart => false
    :remembered(_) => not trusts_habit(people, who) and time < gives_up_at(people, who)
    :nothing => true
  }
}

// Nobody ignores a model who starts while they're looking for one, except for another that they
// notice at least as soon. Of two that they notice together, they follow the first in the group.
spec fn follows_first_noticed(people: [Performer], actions: [Action?], who: Int) -> Bool {
  action = actions[who] else return true
  is_first_noticed(action.cue, people, actions, who)
}

spec fn is_first_noticed(cue: Cue, people: [Performer], actions: [Action?], who: Int) -> Bool {
  every other in 0..people.size {
    if could_follow(people, actions, who, other) and actions[other] is some(example) {
      is_preferred(cue, other, example.cue.start + reaction_time(people[who], people[other]))
    }
  }
}

spec fn is_preferred(cue: Cue, other: Int, noticed_at: Int) -> Bool {
  cue.source is :model(model)
    and (cue.start < noticed_at or (cue.start == noticed_at and model <= other))
}

spec fn could_follow(people: [Performer], actions: [Action?], who: Int, other: Int) -> Bool {
  actions[other] is some(example)
    and is_in_view(people, who, other)
    and is_looking_at(people, who, example.cue.start)
}

// Going by those who have started so far, `who` has no cue that's earlier than `time`.
spec fn has_no_cue_before(people: [Performer], actions: [Action?], who: Int, time: Int) -> Bool {
  every cue: Cue {
    if is_fair(cue, people, actions, who) and is_first_noticed(cue, people, actions, who) {
      time <= cue.start
    }
  }
}

// A mistake is either made afresh, out of an example that was right, and names its maker, or else
// it has the history of the one that it came from.
spec fn has_true_history(people: [Performer], actions: [Action?], who: Int, morning: Int) -> Bool {
  action = actions[who] else return true
  facing = people[who].facing
  match action.cue.source {
    :heart => action.version is :right
    :habit | :guess => people[who].knowledge is :remembered(kept)
      and if kept.version is :right {
        is_right_or_first(action.version, who, morning, facing)
      } else {
        action.version == kept.version
      }
    :model(model) => model < actions.size
      and actions[model] is some(example)
      and match example.version {
        :right => is_right_or_first(action.version, who, morning, facing)
        :wrong(seen) => action.version is :wrong(made) and extends(made, seen, who, morning, facing)
      }
  }
}

spec fn is_right_or_first(version: Version, who: Int, morning: Int, facing: Facing) -> Bool {
  :wrong(made) = version else return true
  is_link_to(made.origin, who, morning, facing) and made.copiers.size == 0
}

spec fn extends(made: Mistake, seen: Mistake, who: Int, morning: Int, facing: Facing) -> Bool {
  made.origin == seen.origin
    and made.copiers.last() is some(last)
    and is_link_to(last, who, morning, facing)
    and made.copiers == seen.copiers + [last]
}

spec fn is_link_to(link: Link, who: Int, morning: Int, facing: Facing) -> Bool {
  link.person == who and link.morning == morning and link.facing == facing
}

// A sure memory is never forgotten, and a close teacher is never misread.
spec fn slips_only_at_risk(people: [Performer], actions: [Action?], who: Int) -> Bool {
  action = actions[who] else return true
  match action.cue.source {
    :heart | :guess => true
    :habit => people[who].knowledge is :remembered(kept) and action.version == kept.version
    :model(model) => model < people.size
      and if is_close_teacher(people[who], people[model]) { action.version is :right }
  }
}

spec fn slips_only_by_luck(people: [Performer], actions: [Action?], who: Int) -> Bool {
  people[who].luck < best_luck or not is_new_slip(people, actions, who)
}

// They do the move wrong, though what they go by is right.
spec fn is_new_slip(people: [Performer], actions: [Action?], who: Int) -> Bool {
  action = actions[who] else return false
  action.version is :wrong(_) and match action.cue.source {
    :heart => true
    :habit | :guess => people[who].knowledge is :remembered(kept) and kept.version is :right
    :model(model) => actions.get(model) is some(some(example)) and example.version is :right
  }
}

pub spec fn has_no_new_slip(round: Round) -> Bool {
  every who in 0..round.people.size { not is_new_slip(round.people, round.actions, who) }
}

spec fn has_nothing_to_go_by(people: [Performer], actions: [Action?], who: Int) -> Bool {
  people[who].knowledge is :nothing and every other in 0..people.size {
    actions[other] is none or not is_in_view(people, who, other)
  }
}

pub spec fn is_in_view(people: [Performer], who: Int, other: Int) -> Bool {
  has_view_of(people, who, people[other].spot)
}

pub spec fn has_view_of(people: [Performer], who: Int, spot: Spot) -> Bool {
  lawn.is_in_front(people[who].spot, people[who].facing, spot)
    and every body in people { not lawn.is_in_the_way(people[who].spot, spot, body.spot) }
}

// A hazy memory is a last resort. It's used late, and only if nobody in view has moved by then.
pub proof fn nobody_guesses_while_a_model_moves(round: Round, who: Size, other: Size) {
  require who < round.people.size, other < round.people.size
  claim if round.actions[who] is some(done) and done.cue.source is :guess {
    done.cue.start > 0
      and if round.actions[other] is some(example) and example.cue.start < done.cue.start {
        not is_in_view(round.people, who, other)
      }
  }
}

pub proof fn only_the_sure_start_on_the_count(round: Round, who: Size) {
  require who < round.people.size
  claim if round.actions[who] is some(done) and done.cue.start == 0 {
    match round.people[who].knowledge {
      :by_heart => true
      :remembered(kept) => kept.strength >= memory.sure_strength
      :nothing => false
    }
  }
}

// Whatever someone remembers, and whoever else they can see, a close teacher puts them right. The
// distance is written out, so that this doesn't rest on `is_close_teacher`.
pub proof fn a_close_teacher_is_enough(round: Round, who: Size, teacher: Size) {
  require who < round.people.size, teacher < round.people.size
  require round.people[teacher].knowledge is :by_heart
  require round.people[who].spot.distance_squared(round.people[teacher].spot) <= 5
  claim if is_in_view(round.people, who, teacher) {
    round.actions[who] is some(done) and done.version is :right
  }
}

pub fn sees(people: [Performer], who: Size, other: Size) -> Bool {
  require who < people.size, other < people.size
  claim result == is_in_view(people, who, other)

  eye = people[who]
  lawn.can_see(eye.spot, eye.facing, people[other].spot, people.map(person => person.spot))
}

// Lets people start one at a time, the earliest first, until nobody else can.
pub fn Round.new(take people: List<Performer>, morning: Size) -> Round {
  claim result.people == old people and result.morning == morning

  var actions = List<Action?>.filled(people.size, none)
  spec var now = 0
  while next_to_start(people, actions) is some((who, cue)) {
    // Nobody's action changes once it's set, so what was true of it when they started stays true.
    invariant every each_one in 0..people.size { has_fair_cue(people, actions, each_one) }
    invariant every each_one in 0..people.size {
      has_true_history(people, actions, each_one, morning)
    }

    invariant every each_one in 0..people.size { slips_only_at_risk(people, actions, each_one) }
    invariant every each_one in 0..people.size { slips_only_by_luck(people, actions, each_one) }

    // Time only goes forward, so nobody who starts later would have been a better model.
    invariant every each_one in 0..people.size { follows_first_noticed(people, actions, each_one) }
    invariant every each_one in 0..people.size {
      match actions[each_one] {
        some(action) => action.cue.start <= now
        none => has_no_cue_before(people, actions, each_one, now)
      }
    }

    spec now = cue.start
    link = Link { person: who, morning, facing: people[who].facing }
    version = attempt(people, actions, link, cue.source)
    actions[who] = Action { cue, version }
  }

  Round { morning, people, actions }
}

fn next_to_start(people: [Performer], actions: [Action?]) -> (Size, Cue)? {
  require actions.size == people.size
  claim if result is some((who, cue)) {
    who < people.size
      and actions[who] is none
      and is_fair(cue, people, actions, who)
      and is_first_noticed(cue, people, actions, who)
      and every other in 0..people.size {
        actions[other] is not none or has_no_cue_before(people, actions, other, cue.start)
      }
  }

  claim if result is none {
    every who in 0..people.size {
      actions[who] is not none or has_nothing_to_go_by(people, actions, who)
    }
  }

  var first: (Size, Cue)? = none
  for who, action in actions {
    invariant every other in 0..who {
      actions[other] is not none or match first {
        some((_, earliest)) => has_no_cue_before(people, actions, other, earliest.start)
        none => has_nothing_to_go_by(people, actions, other)
      }
    }

    if action is not none { continue }
    cue = cue_for(people, actions, who) else continue
    if first is some((_, earliest)) and earliest.start <= cue.start { continue }
    first = (who, cue)
  }

  first
}

// Someone follows whoever they notice first, of those who start before they would have on their
// own.
fn cue_for(people: [Performer], actions: [Action?], who: Size) -> Cue? {
  require who < people.size, actions.size == people.size
  claim if result is some(cue) { is_fair(cue, people, actions, who) }
  claim if result is some(cue) { is_first_noticed(cue, people, actions, who) }
  claim if result is some(cue) { has_no_cue_before(people, actions, who, cue.start) }
  claim if result is none { has_nothing_to_go_by(people, actions, who) }

  unaided = unaided_cue(people, who)
  var best: Cue? = none
  for other, action in actions {
    invariant every earlier in 0..other {
      if could_follow(people, actions, who, earlier) and actions[earlier] is some(example) {
        best is some(cue)
          and is_preferred(
            cue,
            earlier,
            example.cue.start + reaction_time(people[who], people[earlier]),
          )
      }
    }

    invariant if best is some(cue) { cue.source is :model(model) and model < other }

    example = action else continue
    if unaided is some(own) and own.start <= example.cue.start { continue }
    if not sees(people, who, other) { continue }

    start = example.cue.start + reaction_time(people[who], people[other])
    if best is some(earliest) and earliest.start <= start { continue }
    best = Cue { start, source: :model(other) }
  }

  best else unaided
}

fn unaided_cue(people: [Performer], who: Size) -> Cue? {
  match people[who].knowledge {
    :by_heart => Cue { start: 0, source: :heart }
    :nothing => none
    :remembered(kept) if kept.is_sure() and not is_contradicted(people, who, kept) => {
      Cue { start: 0, source: :habit }
    }
    :remembered(_) => Cue { start: guessing_time(people, who), source: :guess }
  }
}

// The more people someone can see, the longer they hope that one of them will move. So it's the
// front row that gives in first, and its hesitation spreads backward.
fn guessing_time(people: [Performer], who: Size) -> Size {
  require who < people.size
  claim result == gives_up_at(people, who)

  var time: Size = people[who].patience
  for other in 0..people.size {
    if sees(people, who, other) { time += 4 }
  }

  time
}

// A wrong habit gives way to a teacher who stands close by, in plain view.
fn is_contradicted(people: [Performer], who: Size, kept: Memory) -> Bool {
  require who < people.size
  claim result == (kept.version is :wrong(_) and sees_close_teacher(people, who))

  if kept.version.is_right() { return false }
  for other, person in people {
    if is_close_teacher(people[who], person) and sees(people, who, other) { return true }
  }

  false
}

// Close is within two paces, or a knight's move.
fn is_close_teacher(learner: Performer, model: Performer) -> Bool {
  model.knowledge is :by_heart and learner.spot.distance_squared(model.spot) <= 5
}

// A distant model takes much longer to read, so a move tends to pass from neighbor to neighbor. A
// close teacher is quicker to read than any learner.
fn reaction_time(learner: Performer, model: Performer) -> Size {
  claim result >= 1

  distance_squared = learner.spot.distance_squared(model.spot)
  if model.knowledge is :by_heart { 2 + distance_squared / 6 } else { 3 + distance_squared / 3 }
}

// The chance in a hundred of getting a right example wrong.
fn misreading_risk(learner: Performer, model: Performer) -> Int {
  if is_close_teacher(learner, model) {
    0
  } else {
    1 + learner.spot.distance_squared(model.spot) / 2
  }
}

// The chance in a hundred of getting a right memory wrong.
fn forgetting_risk(kept: Memory) -> Int {
  if kept.is_sure() { 0 } else { 3 * (memory.sure_strength - kept.strength) }
}

fn attempt(people: [Performer], actions: [Action?], who: Link, source: Source) -> Version {
  person = people[who.person]
  (version, risk) = match source {
    :heart => return :right
    :habit | :guess => {
      :remembered(kept) = person.knowledge else panic("only a memory gives these cues")
      (kept.version, forgetting_risk(kept))
    }
    :model(model) => {
      example = actions[model] else panic("a model has already started")
      (example.version.copied_by(who), misreading_risk(person, people[model]))
    }
  }

  if version.is_right() and person.luck < risk { :wrong(Mistake { origin: who }) } else { version }
}
