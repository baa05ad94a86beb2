// One move of the routine, as it spreads through the group: who starts when, on whose example, and
// whether they get it right. The terms that the claims use are in round_rules.stet.
part round_rules

import ./lawn { Facing, Spot }
import ./memory { Link, Memory, Mistake, Version }

// Times are in ticks after the count on which the move is due.
pub type Patience = Int where 1 <= it <= 20
pub type Luck = Int where 0 <= it < 100

// No risk is this high, so someone with this luck never slips.
pub const best_luck: Luck = 99

pub type Knowledge = by_heart | remembered(Memory) | nothing

// Someone who is about to do the move.
pub data Performer {
  spot: Spot,
  facing: Facing,
  knowledge: Knowledge,
  patience: Patience = 10,  // how long they hesitate over a hazy memory, with nobody in view
  luck: Luck = best_luck,   // they slip if this is below the risk of what they try
}

// What someone goes by. A `habit` is a sure memory, and a `guess` is a hazy one.
pub type Source = heart | habit | guess | model(Size)

pub data Cue { start: Size, source: Source }
pub data Action { cue: Cue, version: Version }

// `actions` has an item for each of `people`, which is none if they wait.
pub type Round {
  pub readonly morning: Size,
  pub readonly people: List<Performer>,
  pub readonly actions: List<Action?>,
}
  claim @actions.size == @people.size
  claim every who in 0..@people.size { has_fair_cue(@people, @actions, who) }
  claim every who in 0..@people.size { follows_first_noticed(@people, @actions, who) }
  claim every who in 0..@people.size { has_true_history(@people, @actions, who, @morning) }
  claim every who in 0..@people.size { slips_only_at_risk(@people, @actions, who) }
  claim every who in 0..@people.size { slips_only_by_luck(@people, @actions, who) }
  claim every who in 0..@people.size {
    (@actions[who] is none) == has_nothing_to_go_by(@people, @actions, who)
  }

// Lets people start one at a time, the earliest first, until nobody else can.
pub fn Round.new(take people: List<Performer>, morning: Size) -> Round {
  claim result.people == old people and result.morning == morning

  var actions = List<Action?>.filled(people.size, none)
  spec var now = 0
  while next_to_start(people, actions) is some((who, cue)) {
    // Nobody's action changes once it's set, so what was true of it when they started stays true.
    invariant every each_one in 0..people.size { has_fair_cue(people, actions, each_one) }
    invariant every each_one in 0..people.size {
      has_true_history(people, actions, each_one, morning)
    }

    invariant every each_one in 0..people.size { slips_only_at_risk(people, actions, each_one) }
    invariant every each_one in 0..people.size { slips_only_by_luck(people, actions, each_one) }

    // Time only goes forward, so nobody who starts later would have been a better model.
    invariant every each_one in 0..people.size { follows_first_noticed(people, actions, each_one) }
    invariant every each_one in 0..people.size {
      match actions[each_one] {
        some(action) => action.cue.start <= now
        none => has_no_cue_before(people, actions, each_one, now)
      }
    }

    spec now = cue.start
    link = Link { person: who, morning, facing: people[who].facing }
    version = attempt(people, actions, link, cue.source)
    actions[who] = Action { cue, version }
  }

  Round { morning, people, actions }
}

fn next_to_start(people: [Performer], actions: [Action?]) -> (Size, Cue)? {
  require actions.size == people.size
  claim if result is some((who, cue)) {
    who < people.size
      and actions[who] is none
      and is_fair(cue, people, actions, who)
      and is_first_noticed(cue, people, actions, who)
      and every other in 0..people.size {
        actions[other] is not none or has_no_cue_before(people, actions, other, cue.start)
      }
  }

  claim if result is none {
    every who in 0..people.size {
      actions[who] is not none or has_nothing_to_go_by(people, actions, who)
    }
  }

  var first: (Size, Cue)? = none
  for who, action in actions {
    invariant every other in 0..who {
      actions[other] is not none or match first {
        some((_, earliest)) => has_no_cue_before(people, actions, other, earliest.start)
        none => has_nothing_to_go_by(people, actions, other)
      }
    }

    if action is not none { continue }
    cue = cue_for(people, actions, who) else continue
    if first is some((_, earliest)) and earliest.start <= cue.start { continue }
    first = (who, cue)
  }

  first
}

// Someone follows whoever they notice first, of those who start before they would have on their
// own.
fn cue_for(people: [Performer], actions: [Action?], who: Size) -> Cue? {
  require who < people.size, actions.size == people.size
  claim if result is some(cue) { is_fair(cue, people, actions, who) }
  claim if result is some(cue) { is_first_noticed(cue, people, actions, who) }
  claim if result is some(cue) { has_no_cue_before(people, actions, who, cue.start) }
  claim if result is none { has_nothing_to_go_by(people, actions, who) }

  unaided = unaided_cue(people, who)
  var best: Cue? = none
  for other, action in actions {
    invariant every earlier in 0..other {
      if could_follow(people, actions, who, earlier) and actions[earlier] is some(example) {
        best is some(cue)
          and is_preferred(
            cue,
            earlier,
            example.cue.start + reaction_time(people[who], people[earlier]),
          )
      }
    }

    invariant if best is some(cue) { cue.source is :model(model) and model < other }

    example = action else continue
    if unaided is some(own) and own.start <= example.cue.start { continue }
    if not sees(people, who, other) { continue }

    start = example.cue.start + reaction_time(people[who], people[other])
    if best is some(earliest) and earliest.start <= start { continue }
    best = Cue { start, source: :model(other) }
  }

  best else unaided
}

fn unaided_cue(people: [Performer], who: Size) -> Cue? {
  match people[who].knowledge {
    :by_heart => Cue { start: 0, source: :heart }
    :nothing => none
    :remembered(kept) if kept.is_sure() and not is_contradicted(people, who, kept) => {
      Cue { start: 0, source: :habit }
    }
    :remembered(_) => Cue { start: guessing_time(people, who), source: :guess }
  }
}

// The more people someone can see, the longer they hope that one of them will move. So it's the
// front row that gives in first, and its hesitation spreads backward.
fn guessing_time(people: [Performer], who: Size) -> Size {
  require who < people.size
  claim result == gives_up_at(people, who)

  var time: Size = people[who].patience
  for other in 0..people.size {
    if sees(people, who, other) { time += 4 }
  }

  time
}

pub fn sees(people: [Performer], who: Size, other: Size) -> Bool {
  require who < people.size, other < people.size
  claim result == is_in_view(people, who, other)

  eye = people[who]
  lawn.can_see(eye.spot, eye.facing, people[other].spot, people.map(person => person.spot))
}

// A wrong habit gives way to a teacher who stands close by, in plain view.
fn is_contradicted(people: [Performer], who: Size, kept: Memory) -> Bool {
  require who < people.size
  claim result == (kept.version is :wrong(_) and sees_close_teacher(people, who))

  if kept.version.is_right() { return false }
  for other, person in people {
    if is_close_teacher(people[who], person) and sees(people, who, other) { return true }
  }

  false
}

// Close is within two paces, or a knight's move.
fn is_close_teacher(learner: Performer, model: Performer) -> Bool {
  model.knowledge is :by_heart and learner.spot.distance_squared(model.spot) <= 5
}

// A distant model takes much longer to read, so a move tends to pass from neighbor to neighbor. A
// close teacher is quicker to read than any learner.
fn reaction_time(learner: Performer, model: Performer) -> Size {
  claim result >= 1

  distance_squared = learner.spot.distance_squared(model.spot)
  if model.knowledge is :by_heart { 2 + distance_squared / 6 } else { 3 + distance_squared / 3 }
}

// The chance in a hundred of getting a right example wrong.
fn misreading_risk(learner: Performer, model: Performer) -> Int {
  if is_close_teacher(learner, model) {
    0
  } else {
    1 + learner.spot.distance_squared(model.spot) / 2
  }
}

// The chance in a hundred of getting a right memory wrong.
fn forgetting_risk(kept: Memory) -> Int {
  if kept.is_sure() { 0 } else { 3 * (memory.sure_strength - kept.strength) }
}

fn attempt(people: [Performer], actions: [Action?], who: Link, source: Source) -> Version {
  person = people[who.person]
  (version, risk) = match source {
    :heart => return :right
    :habit | :guess => {
      :remembered(kept) = person.knowledge else panic("only a memory gives these cues")
      (kept.version, forgetting_risk(kept))
    }
    :model(model) => {
      example = actions[model] else panic("a model has already started")
      (example.version.copied_by(who), misreading_risk(person, people[model]))
    }
  }

  if version.is_right() and person.luck < risk { :wrong(Mistake { origin: who }) } else { version }
}
