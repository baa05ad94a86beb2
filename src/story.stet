// Puts what happens in a round into words.
import ./group { Person }
import ./memory { Link, Mistake }
import ./playback
import ./round { Action, Round }
import ./routine { Move }

pub fn list_names(people: [Size]) -> Text { people.map(person => group.name(person)).join(", ") }

fn credit(origin: Link) -> Text { "{group.name(origin.person)} on morning {origin.morning}" }

// Everyone that a mistake passed through. The morning is named wherever it changes.
pub fn trail(mistake: Mistake) -> Text {
  var text = credit(mistake.origin), morning = mistake.origin.morning
  for copier in mistake.copiers {
    text.add(
      if copier.morning == morning {
        " → {group.name(copier.person)}"
      } else {
        " → {credit(copier)}"
      }
    )
    morning = copier.morning
  }

  text
}

// Who has done what, `tick` ticks into a round.
pub fn of_group(round: Round, move: Move, tick: Size) -> List<Text> {
  var followers = Map<Size, Int>(), waiting = List<Size>(), origins = List<Link>()
  for person, action in round.actions {
    done = action else {
      if tick >= playback.waiting_shows_at { waiting.push(person) }
      continue
    }

    if tick < done.cue.start { continue }
    if done.cue.source is :model(_) { followers.increment(leader_of(round, person)) }
    if done.version.origin() is some(origin) { origins.push_unique(origin) }
  }

  leaders = followers.entry_list().sorted_by(entry => -entry.value)
  var lines: List<Text> = [
    if not leaders.is_empty() {
      "Leading: {leaders.map(entry => "{group.name(entry.key)} ({entry.value})").join(", ")}"
    } else if round.actions.all(action => action?.cue.start == 0) {
      "Everyone starts together."
    } else {
      "Nobody has a follower."
    },
  ]

  if not waiting.is_empty() { lines.push("Waiting: {list_names(waiting)}") }
  if not origins.is_empty() {
    lines.push(
      "Mistake: {move.mistaken().title()}, from {origins.map(origin => credit(origin)).join(", ")}"
    )
  }

  lines
}

// Whoever is at the head of the chain of people that `person` follows.
fn leader_of(round: Round, person: Size) -> Size {
  var leader = person
  while round.actions[leader]?.cue.source is some(:model(model)) { leader = model }
  leader
}

// What one person does in a round, and why.
pub fn of_person(round: Round, move: Move, person: Person) -> List<Text> {
  name = group.name(person)
  done = round.actions[person]
    else return ["{name} waits, with nobody in view to copy and no memory of this move."]

  var lines: List<Text> = ["{name} {reason(done)}."]
  if done.version is :wrong(mistake) {
    lines.push("Mistake: {move.mistaken().title()}, first made by {trail(mistake)}")
  }

  lines
}

fn reason(done: Action) -> Text {
  match done.cue.source {
    :heart => "knows the routine by heart"
    :habit => "is sure of this move, and needs nobody"
    :guess => "sees nobody move, hesitates, and goes by a hazy memory"
    :model(model) if done.version is :wrong(mistake) and mistake.copiers.is_empty() => {
      "follows {group.name(model)}, but misreads the move"
    }
    :model(model) => "copies {group.name(model)}"
  }
}
