// The moves, and the invention of a routine from them.
import random { Rng }
import ./lawn { Facing }
import ./memory { Version }

pub table Step | title: Str {
  forward      | "Wade Forward"
  back         | "Ebb Backward"
  left         | "Drift Left"
  right        | "Drift Right"
}

pub table Pose | title: Str {
  sun          | "Lift the Sun"
  buckets      | "Carry Two Buckets"
  moon         | "Hold the Moon"
  dough        | "Knead the Cloud"
  ferry        | "Hail the Ferry"
  tea          | "Pour the Tea"
}

// A step goes out and comes back, so nobody leaves their spot. A turn ends facing a landmark, so
// someone who went wrong at one turn can rejoin the group at the next.
pub type Move = step(Step) | pause(Pose) | turn(Facing)

// Everyone faces this way when a morning begins.
pub const opening_facing = Facing.north

// Four times a step, a pause and a turn, and then a closing pause.
pub const length = 13

// A position in the routine.
pub type Count = Int where 0 <= it < length

pub type Routine = List<Move> where it.size == length

pub fn Move.title(self) -> Text {
  match self {
    :step(step) => step.title
    :pause(pose) => pose.title
    :turn(facing) => "Turn to the {facing.landmark}"
  }
}

// What someone does when they get this move wrong.
pub fn Move.mistaken(self) -> Move {
  claim result != self

  match self {
    :step(:forward) => :step(:back)
    :step(:back) => :step(:forward)
    :step(:left) => :step(:right)
    :step(:right) => :step(:left)
    :pause(:sun) => :pause(:buckets)
    :pause(:buckets) => :pause(:sun)
    :pause(:moon) => :pause(:dough)
    :pause(:dough) => :pause(:moon)
    :pause(:ferry) => :pause(:tea)
    :pause(:tea) => :pause(:ferry)
    :turn(facing) => :turn(facing.opposite())
  }
}

// The move that someone is seen to make, if they do this version of it.
pub fn Move.as_done(self, version: Version) -> Move {
  if version.is_right() { self } else { @mistaken() }
}

pub fn Move.facing_after(self, facing: Facing) -> Facing {
  if self is :turn(toward) { toward } else { facing }
}

// The way that someone who has kept up is facing as a move begins.
pub fn facing_before(moves: Routine, count: Count) -> Facing {
  var facing = opening_facing
  for move in moves[..count] { facing = move.facing_after(facing) }
  facing
}

// The routine goes once around, so each side of the group has its time in front.
pub fn invent(edit rng: Rng) -> Routine {
  steps = rng.sample(Step.all, 4)
  poses = rng.sample(Pose.all, 5)
  is_clockwise = rng.chance(0.5)

  var moves = List<Move>(), facing = opening_facing
  for side, step in steps {
    var phrase: List<Move> = [:step(step), :pause(poses[side])]
    rng.shuffle(edit phrase)
    facing = if is_clockwise { facing.right() } else { facing.left() }
    moves += phrase + [:turn(facing)]
  }

  moves + [:pause(poses[4])]
}
