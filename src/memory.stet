// What a learner remembers of one move, and where a mistake in it came from.
import ./lawn { Facing }

// Someone on some morning, and how they faced as the move began. `person` is their position in the
// group.
pub data Link { person: Size, morning: Size, facing: Facing }

// A mistake carries its own history, so there's no way to have one that can't be traced.
pub data Mistake {
  origin: Link,              // who first made it
  copiers: List<Link> = [],  // who it passed through since, in order
}

// A way of doing a move.
pub type Version = right | wrong(Mistake)

pub fn Version.is_right(self) -> Bool { self is :right }

pub fn Version.origin(self) -> Link? {
  if self is :wrong(mistake) { mistake.origin } else { none }
}

// The version that `copier` has after copying this one faithfully.
pub fn Version.copied_by(self, copier: Link) -> Version {
  match self {
    :right => :right
    :wrong(mistake) =>
      :wrong(Mistake { origin: mistake.origin, copiers: mistake.copiers + [copier] })
  }
}

// A memory this strong is sure, and a weaker one is hazy.
pub const sure_strength = 8

// The other claims use the name, so it's this one that fails if the number is changed.
claim sure_strength == 8

// It goes a little past sure, so a long habit takes a while to shake.
const max_strength = 10

pub const min_strength = 1

pub type Strength = Int where min_strength <= it <= max_strength

pub data Memory { version: Version, strength: Strength }

pub fn Memory.is_sure(self) -> Bool { @strength >= sure_strength }

pub table Practice | gain: Strength {
  copying          | 2
  recalling        | 1
}

// Doing a move strengthens the memory of doing it that way. A memory of doing it the other way is
// worn down, and then replaced.
pub fn practiced(memory: Memory?, done: Version, practice: Practice) -> Memory {
  // Nothing is remembered that wasn't done, and a mistake's history is kept as it was.
  claim result.version == done or (memory is some(before) and result.version == before.version)

  // Practice always counts, until the move can't be known any better.
  claim leaning(result, done) >= min(leaning(memory, done) + practice.gain, max_strength)

  // It's slow, though.
  claim leaning(result, done) <= leaning(memory, done) + practice.gain + 1

  before = memory else return Memory { version: done, strength: practice.gain }
  if before.version.is_right() == done.is_right() {
    Memory { ..before, strength: min(before.strength + practice.gain, max_strength) }
  } else if before.strength > practice.gain {
    Memory { ..before, strength: before.strength - practice.gain }
  } else {
    Memory { version: done, strength: min_strength }
  }
}

// How strongly a memory favors doing the move that way. It's negative if it favors the other way.
spec fn leaning(memory: Memory?, version: Version) -> Int {
  held = memory else return 0
  if (held.version is :right) == (version is :right) { held.strength } else { -held.strength }
}
