// Mistakes, memories and parks for the tests that don't need a screen.
import ./memory { Link, Memory, Mistake, Strength, Version }
import ./park { Park }
import ./round { Knowledge }

// Someone who faced the pond that morning.
pub fn link(person: Size, morning: Size = 1) -> Link { Link { person, morning, facing: :north } }

// A mistake that this person made on the first morning, and that nobody has copied.
pub fn slip_by(person: Size) -> Version { :wrong(Mistake { origin: link(person) }) }

pub fn recalls(take version: Version, strength: Strength) -> Knowledge {
  :remembered(Memory { version, strength })
}

// The teachers stay where they start.
pub fn park_after(seed: Int, mornings: Size) -> Park {
  var park = Park(seed)
  for _ in 0..mornings { _ = park.practice() }
  park
}
