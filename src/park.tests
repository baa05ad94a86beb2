import ./lawn { Spot }
import ./memory { Link }

// A morning, and the walks that the teachers take before it.
data Plan { walks: List<(Teacher, Facing)> }

// Follows a mistake back through what really happened, without reading the history that it carries.
// Returns where it began, and then everyone who copied it on the way here.
fn retrace(mornings: [Morning], count: Count, start: Link) -> List<Link> {
  var links = List<Link>(), at = start
  loop {
    this_round = mornings[at.morning - 1][count]
    done = this_round.actions[at.person] else panic("they didn't move")
    expect done.version is :wrong(_)

    if done.cue.source is :model(model) {
      links.insert(0, at)
      if this_round.actions[model]?.version == :right { return links }
      at = link_to(mornings, count, model, at.morning)
    } else if remembers_it_wrong(this_round.people[at.person]) {
      // Go back to the morning on which they took it to heart.
      while remembers_it_wrong(mornings[at.morning - 1][count].people[at.person]) {
        at = link_to(mornings, count, at.person, at.morning - 1)
      }
    } else {
      return [at] + links
    }
  }
}

fn link_to(mornings: [Morning], count: Count, person: Size, morning: Size) -> Link {
  Link { person, morning, facing: mornings[morning - 1][count].people[person].facing }
}

fn remembers_it_wrong(person: Performer) -> Bool {
  person.knowledge is :remembered(kept) and kept.version is :wrong(_)
}

fn play(edit park: Park, plans: [Plan]) -> List<Morning> {
  plans.map(plan => {
    for (teacher, toward) in plan.walks { park.move_teacher(teacher, toward) }
    park.practice()
  })
}

fn unattended(mornings: Size) -> List<Plan> { List.filled(mornings, Plan { walks: [] }) }

fn check_histories(mornings: [Morning]) {
  for index, morning in mornings {
    for count, this_round in morning {
      for person, action in this_round.actions {
        some(:wrong(mistake)) = action?.version else continue
        expect [mistake.origin] + mistake.copiers
          == retrace(mornings, count, link_to(mornings, count, person, index + 1))
      }
    }
  }
}

test "every mistake's history is what really happened" (seed: Int, plans: List<Plan>) {
  set_time_limit(120s)
  var park = Park(seed)
  check_histories(play(edit park, plans.first_items(5)))
}

test "histories stay true over a long season" {
  seed = each(1, 2, 3, 4, 6)
  var park = Park(seed), rng = random.new(7)
  plans = List.filled_by(40, _ => Plan {
    walks: List.filled_by(9, _ => (Teacher(rng.below(3)), Facing.all[rng.below(4)])),
  })

  mornings = play(edit park, plans)
  check_histories(mornings)
  has_long_history = mornings.any(
    morning => morning.any(this_round => this_round.actions.any(action => {
      action?.version is some(:wrong(mistake)) and mistake.copiers.size >= 2
    }))
  )

  // It happens that no mistake in park 3 gets further than one copy.
  expect has_long_history == (seed != 3)
}

// For each wrong habit that forms in 20 mornings, how often its owner had copied the move wrong.
fn copies_behind_habits(seed: Int) -> List<Int> {
  var park = Park(seed), copies = Map<(Count, Int), Int>(), found = List<Int>()
  for _ in 0..20 {
    for count, this_round in park.practice() {
      for person, action in this_round.actions {
        done = action else continue
        edit wrong = copies.get_or_insert((count, person), 0)
        if done.cue.source is :model(_) and done.version is :wrong(_) { wrong += 1 }
        :remembered(kept) = park.knowledge(person, count) else continue
        if kept.is_sure() and kept.version is :wrong(_) { found.push(wrong) }
      }
    }
  }

  found
}

test "a wrong habit takes four wrong copies, and some take no more" {
  expect List.filled_by(10, at => at + 1).flat_map(seed => copies_behind_habits(seed)).min() == 4
}

test "each round starts from where people stand, how they last turned and what they knew" (
  seed: Int,
  plan: Plan,
) {
  set_time_limit(120s)
  var park = Park(seed)
  _ = play(edit park, [plan])
  before = copy park
  morning = park.practice()

  for person in 0..group.size {
    var facing = Facing.north
    for count, this_round in morning {
      (performer, action) = (this_round.people[person], this_round.actions[person])
      expect performer.spot == park.formation.spots[person] and performer.facing == facing
      expect performer.knowledge == before.knowledge(person, count)
      if person < 3 { expect action?.version == :right and action?.cue.start == 0 }
      var learned = copy performer.knowledge
      if action is some(done) { learning.learn(edit learned, done) }
      expect park.knowledge(person, count) == learned
      if action is none { expect park.knowledge(person, count) is :nothing }
      if park.routine[count] is :turn(toward) and action is some(done) {
        facing = if done.version is :right { toward } else { toward.right().right() }
      }
    }
  }
}

test "four learners start with no memories, and the rest with hazy ones" {
  park = Park(each(1..=5))
  for person in 3..15 {
    known = park.minds[person].knowledge
    expect known.all(knowledge => knowledge is :nothing) == (person >= 11)
    expect not known.any(knowledge => knowledge is :remembered(kept) and kept.is_sure())
  }
}

test "when a turn puts the learners in front, they lead or they wait" {
  var park = Park(each(1..=5))
  morning = park.practice()
  expect morning[0].actions.all(action => action is not none)

  // After two turns, the teachers by the pond are behind everyone who has kept up.
  for this_round in morning[6..9] {
    for person, action in this_round.actions {
      if this_round.people[person].facing is :south and action?.cue.source is some(:model(model)) {
        expect not group.is_teacher(model)
      }
    }
  }

  expect morning[6..9].any(this_round => this_round.actions.any(action => action is none))
}

test "left alone, the group learns slowly, and learns some mistakes too" {
  var park = Park(each(1..=5))
  _ = play(edit park, unattended(2))
  expect park.progress() == Progress { right: 0, wrong: 0 }
  _ = play(edit park, unattended(10))
  expect park.progress().right > moves_to_learn / 2 and park.progress().wrong > 0
}

fn Park.send(edit self, teacher: Teacher, goal: Spot) {
  var rng = random.new(0)
  while @formation.spots[teacher] != goal { @move_teacher(teacher, Facing.all[rng.below(4)]) }
}

// Does as a patient viewer would: finds the first move that someone hasn't got, and puts a teacher
// right in front of them for it.
fn Park.coach(edit self, last: Morning) {
  for count, this_round in last {
    for person in group.teacher_count..group.size {
      if @knowledge(person, count) is :remembered(kept)
          and kept.is_sure()
          and kept.version is :right {
        continue
      }

      pupil = this_round.people[person]
      ahead = pupil.spot.next(pupil.facing) else panic("learners keep off the edges")
      spots = [some(ahead), ahead.next(pupil.facing.left()), ahead.next(pupil.facing.right())]
      for spot in spots.filter_map(found => found) {
        if @formation.spots[..group.teacher_count].has(spot) { return }
        if not @formation.spots.has(spot) {
          return @send(@mornings_done % group.teacher_count, spot)
        }
      }

      panic("{group.name(person)} is boxed in")
    }
  }
}

test "a patient viewer can teach everyone the whole routine, even after habits have set" {
  var park = Park(each(1..=20))
  _ = play(edit park, unattended(12))
  while park.progress().right < moves_to_learn {
    expect park.mornings_done < 300
    park.coach(park.practice())
  }
}

// They did the move wrong, though what they went by was right.
fn has_new_slip(this_round: Round) -> Bool {
  for person, action in this_round.actions {
    done = action else continue
    went_by_a_mistake = match done.cue.source {
      :model(model) => this_round.actions[model]?.version != :right
      :heart | :habit | :guess => remembers_it_wrong(this_round.people[person])
    }

    if done.version is :wrong(_) and not went_by_a_mistake { return true }
  }

  false
}

// Practices a morning, and returns the moves that had to go as forecast.
fn practice_as_forecast(edit park: Park) -> List<Round> {
  expected = park.forecast()
  expect not expected.any(this_round => has_new_slip(this_round))

  var checked = List<Round>()
  for count, real in park.practice() {
    expect real.people.map(person => person.facing)
      == expected[count].people.map(person => person.facing)
    if not has_new_slip(real) {
      expect real.actions == expected[count].actions
      checked.push(real)
    } else if park.routine[count] is :turn(_) {
      break
    }
  }

  checked
}

test "a move goes as forecast, unless someone slips in it or in an earlier turn" (
  seed: Int,
  plans: List<Plan>,
) {
  set_time_limit(120s)
  var park = Park(seed)
  for plan in plans.first_items(4) {
    for (teacher, toward) in plan.walks { park.move_teacher(teacher, toward) }
    _ = practice_as_forecast(edit park)
  }
}

test "forecasts hold over a season with waits, copied mistakes and people who face the wrong way" {
  var park = Park(9), rng = random.new(7), checked = List<Round>()
  for morning in 0..30 {
    if morning >= 10 { park.move_teacher(rng.below(3), Facing.all[rng.below(4)]) }
    checked += practice_as_forecast(edit park)
  }

  actions = checked.flat_map(real => real.actions)
  expect checked.size > 200 and actions.has(none)
  expect actions.any(done => done?.cue.source is some(:model(_)) and done?.version != :right)
  expect checked.any(real => real.people.any(person => person.facing != real.people[0].facing))
}
