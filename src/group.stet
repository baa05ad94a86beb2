// The people in the park, and where they stand. A person is known by their position in `names`.
import random { Rng }
import ./lawn { Facing, Spot }

// The screen tells people apart by their initials. The teachers come first. They're what SPEC.md
// calls the experienced members.
const names: List<Text> = [
  "Mei", "Noor", "Otto",
  "Ada", "Bo", "Cleo", "Dev", "Esi", "Finn", "Gus", "Hana", "Ivo", "Jun", "Kit", "Lena",
]

pub const size = 15
pub const teacher_count = 3

// The other claims use the name, so it's this one that fails if the number is changed.
claim teacher_count == 3

pub type Person = Int where 0 <= it < size
pub type Teacher = Int where 0 <= it < teacher_count

pub fn name(person: Person) -> Str { names[person] }

pub fn is_teacher(person: Person) -> Bool { person < teacher_count }

pub type Formation { pub readonly spots: List<Spot> }
  claim @spots.size == size
  claim are_apart(@spots)

spec fn are_apart(spots: [Spot]) -> Bool {
  every a in 0..spots.size {
    every b in 0..spots.size { a == b or spots[a] != spots[b] }
  }
}

// The teachers stand in front, by the pond. The learners keep off the edges, and never stand three
// abreast, so there's always room to put a teacher just in front of any of them.
pub fn Formation.new(edit rng: Rng) -> Formation {
  loop {
    formation = scatter(edit rng)
    if not has_three_abreast(formation.spots[teacher_count..]) { return formation }
  }
}

fn scatter(edit rng: Rng) -> Formation {
  var spots: List<Spot> = [Spot { x: 2, y: 0 }, Spot { x: 4, y: 0 }, Spot { x: 6, y: 0 }]
  while spots.size < size {
    spots.push_unique(Spot {
      x: rng.between(1, lawn.columns - 2),
      y: rng.between(1, lawn.rows - 2),
    })
  }

  Formation { spots }
}

fn has_three_abreast(spots: [Spot]) -> Bool {
  spots.any(middle => [Facing.north, Facing.east].any(line => {
    [line, line.opposite()].all(toward => middle.next(toward) is some(beside) and spots.has(beside))
  }))
}

// Takes a teacher to the next free spot in that direction, if there is one.
pub fn Formation.move_teacher(edit self, teacher: Teacher, toward: Facing) {
  claim every other in 0..size { other == teacher or @spots[other] == (old @spots)[other] }
  claim if (old @spots)[teacher].next(toward) is some(beside) and not (old @spots).has(beside) {
    @spots[teacher] == beside
  }

  var spot = @spots[teacher].next(toward) else return
  while @spots.has(spot) { spot = spot.next(toward) else return }
  @spots[teacher] = spot
}

pub spec fn Formation.has_room_for(self, teacher: Teacher, spot: Spot) -> Bool {
  @spots[teacher] == spot or not @spots.has(spot)
}

// Takes a teacher straight to a spot that nobody else has.
pub fn Formation.place_teacher(edit self, teacher: Teacher, spot: Spot) {
  proved require @has_room_for(teacher, spot)
  claim every other in 0..size {
    @spots[other] == if other == teacher { spot } else { (old @spots)[other] }
  }

  @spots[teacher] = spot
}
