import extra/tui { Color }
import ./lawn { Facing }
import ./park { Morning }
import ./viewer { Viewer, chest, down, left, named, right, skip_morning }

test "there's nothing to trace before the first morning" {
  var viewer = Viewer()
  screen = viewer.press("m")
  expect screen.contains("Before morning 1") and not screen.contains("m mistakes")
}

test "the screen names whoever first made each mistake" {
  var viewer = Viewer(each(1..=3), mornings: 4)
  expect viewer.press("").contains("r replay  m mistakes  q quit")
  mistakes = viewer.app.mistakes()
  var screen = viewer.press("m")
  for entry in mistakes {
    expect screen.contains("Move {entry.count + 1}: ")
    expect screen.contains(
      "First made by {group.name(entry.origin.person)} on morning {entry.origin.morning}"
    )
    screen = viewer.press(right)
  }

  expect screen.contains("Mistake 1 of {mistakes.size}")
  replayed = viewer.press("r")
  expect replayed.contains("Morning 4, paused")
    and replayed.contains("Move {mistakes[0].count + 1} of 13")
}

// Whether a cell is on the straight line between two people, give or take one.
fn is_between(cell: (Int, Int), from: Spot, to: Spot) -> Bool {
  (start, end) = (chest(from), chest(to))
  for step in 0..=48 {
    column = start.0 + (end.0 - start.0) * step / 48
    row = start.1 + (end.1 - start.1) * step / 48
    if (cell.0 - column).abs() <= 1 and (cell.1 - row).abs() <= 1 { return true }
  }

  false
}

// It's written out, so that a change to palette.chosen_spot is noticed.
const chosen_ground: Color = :rgb(66, 84, 74)

test "on the screen, each mistake's maker is picked out, and its path is drawn" {
  var viewer = Viewer(each(1..=3), mornings: 4)
  _ = viewer.press("m")
  spots = copy viewer.app.park.formation.spots
  mistakes = viewer.app.mistakes()
  for entry in mistakes {
    screen = viewer.look()

    // The mark moves with someone who steps, so then it's the ground that tells.
    is_step = viewer.app.park.routine[entry.count] is :step(_)
    for person, spot in spots {
      is_maker = person == entry.origin.person
      expect (screen.ground_at(spot) == chosen_ground) == is_maker
      if not is_step {
        expect screen.is_picked_out(spot) == is_maker
        expect (screen.mark_at(spot) == '!') == entry.carriers.has(person)
      }
    }

    (dots, hops) = (screen.dots(), entry.hops().map(((from, to)) => (spots[from], spots[to])))
    expect dots.all(dot => hops.any(((from, to)) => is_between(dot, from, to)))
    expect hops.all(((from, to)) => dots.any(dot => is_between(dot, from, to)))
    _ = viewer.press(right)
  }

  expect mistakes.any(entry => entry.carriers[0] != entry.origin.person and entry.hops().size > 1)
}

test "a trace tells the mistake's longest history, and replays the move that it's in" {
  var viewer = Viewer(each(1..=3), (200, 24), mornings: 4)
  for at, entry in viewer.app.mistakes() {
    text = viewer.press("m" + right.repeat(at))
    longest = entry.histories.map(mistake => mistake.copiers.size).max()
    expect entry.histories.any(mistake => {
      mistake.copiers.size == longest and text.contains("First made by {story.trail(mistake)}")
    })

    names = entry.carriers.map(person => group.name(person)).join(", ")
    expect text.contains("Made or remembered now by {names}")
    expect viewer.press("r").contains("Move {entry.count + 1} of 13")
    _ = viewer.press("\r")
  }
}

test "those who have a mistake are shown making it, from the way that they're shown facing" {
  var app = App(1)
  for _ in 0..4 { app.begin_morning() }
  for entry in app.mistakes() {
    for figure in family_tree(app, entry).figures.filter(figure => figure.is_mistaken) {
      wrong_move = app.park.routine[entry.count].mistaken()
      expect figure
        == Figure { ..figures.making(figure, wrong_move, :holding), facing: figure.facing }
    }
  }
}

test "a hop to the person just behind is drawn, even with no row between them" {
  var viewer = Viewer(3, (80, 23), mornings: 4)
  expect viewer.press("m").contains("Esi on morning 1 → Lena")

  // Their chests are in column 30, on rows 10 and 12.
  expect viewer.look().dots().any(((column, row)) => 28 <= column <= 32 and 10 <= row <= 12)
}

test "the viewer can reach every mistake, however many are going around" {
  var viewer = Viewer(10, mornings: 4)
  _ = viewer.press("m")
  mistakes = ledger.entries(viewer.app.park, viewer.last_morning())
  for entry in mistakes {
    :tracing(trace) = copy viewer.app.mode else panic("a mistake is being traced")
    expect trace.entry() == entry
    _ = viewer.press(right)
  }

  expect mistakes.size > 12
}

// The landmark that each learner faces on the screen.
fn landmarks_faced(edit viewer: Viewer) -> Map<Person, Text> {
  (screen, spots) = (viewer.look(), viewer.app.park.formation.spots)
  var faced = Map<Person, Text>()
  for learner in group.teacher_count..group.size {
    faced[learner] = screen.facing_of(learner, spots[learner]).landmark
  }

  faced
}

// The landmark that someone really faced as a move began, on the last morning.
fn really_faced(viewer: Viewer, name: Str, move: Int) -> Text {
  viewer.last_morning()[move - 1].people[named(name)].facing.landmark
}

test "someone who had missed a turn is shown facing the person they copied" {
  var viewer = Viewer(9, mornings: 1)
  _ = viewer.press("m")
  for person, landmark in landmarks_faced(edit viewer) {
    expect landmark == if person == named("Hana") { "pond" } else { "gate" }
  }
}

test "those who turned wrong are shown facing as they did before they turned" {
  var viewer = Viewer(4, mornings: 1)
  text = viewer.press("m")
  expect text.contains("Move 6: Turn to the pond instead of Turn to the gate")
  expect text.contains("First made by Bo on morning 1")
  expect landmarks_faced(edit viewer).values() == List.filled(12, "sunrise")

  screen = viewer.look()
  for person, spot in viewer.app.park.formation.spots {
    has_turned = group.name(person) is "Bo" | "Cleo" | "Hana" | "Jun"
    expect (screen.mark_at(spot) == '!') == has_turned
    expect screen.body_at(spot)[1].starts_with("╭") == has_turned
  }
}

test "a maker faces as they did when they made the mistake, and not as they have since" {
  var viewer = Viewer(15, mornings: 2)
  expect really_faced(viewer, "Ivo", 7) == "gate"
  _ = viewer.open_trace(7, "Ivo", 1)
  expect landmarks_faced(edit viewer)[named("Ivo")] == "pond"
}

test "a maker who catches their own mistake back faces as they did when they caught it" {
  var viewer = Viewer(26, mornings: 3)
  expect really_faced(viewer, "Lena", 7) == "gate"
  _ = viewer.press(skip_morning)
  _ = viewer.open_trace(7, "Lena", 3)
  expect landmarks_faced(edit viewer)[named("Lena")] == "pond"
}

test "a step in a trace is taken from the way that someone is shown facing" {
  var viewer = Viewer(9, mornings: 1)
  expect viewer.open_trace(8, "Bo", 1).contains("Move 8: Drift Right instead of Drift Left")

  // Hana faces the pond and Bo the gate, so their right hands are on opposite sides.
  (screen, spots) = (viewer.look(), viewer.app.park.formation.spots)
  (hana, bo) = (named("Hana"), named("Bo"))
  expect screen.facing_of(hana, spots[hana]) == :north
    and screen.shift_of(hana, spots[hana]) == (2, 0)
  expect screen.facing_of(bo, spots[bo]) == :south and screen.shift_of(bo, spots[bo]) == (-2, 0)
}

// Compares the learners in each trace with what really happened on `mornings`.
fn check_facings(edit viewer: Viewer, mornings: [Morning]) {
  (spots, moves) = (copy viewer.app.park.formation.spots, copy viewer.app.park.routine)
  _ = viewer.press("m")
  for entry in viewer.app.mistakes() {
    screen = viewer.look()
    links = entry.histories.flat_map(mistake => [mistake.origin] + mistake.copiers)
    expect screen.count_heads() == 12
    for person in group.teacher_count..group.size {
      spot = spots[person]
      shown = screen.facing_of(person, spot)
      latest = links.filter(link => link.person == person).map(link => link.morning).max() else {
        expect shown == routine.facing_before(moves, entry.count)
        continue
      }

      round = mornings[latest - 1][entry.count]
      expect shown == round.people[person].facing
      if round.actions[person]?.cue.source is some(:model(model))
          and round.actions[model]?.version is some(:wrong(_)) {
        expect lawn.is_in_front(spot, shown, spots[model])
      }
    }

    _ = viewer.press(right)
  }

  _ = viewer.press("m")
}

type Season = Int where 1 <= it <= 6

test "in any trace, people face as they really did, with their last model in front of them" (
  seed: Int,
  season: Season,
  walks: List<Facing>,
) {
  set_time_limit(120s)
  var viewer = Viewer(seed), mornings = List<Morning>()
  for day in 0..season {
    // The teachers take turns to walk, a few paces before each morning.
    for toward in walks.chunks(4).get(day) else [] { viewer.app.move_teacher(toward) }
    _ = viewer.press("\t{skip_morning}")
    mornings.push(viewer.last_morning())
  }

  check_facings(edit viewer, mornings)
}

test "the caption names the mistake, and then the right move" {
  var viewer = Viewer(9, mornings: 1)
  expect viewer.caption("m") == "Move 7: Lift the Sun instead of Carry Two Buckets"
}

test "each trace's caption agrees with the replay of its move, on what was due and what was done" {
  var viewer = Viewer(each(2, 4, 9, 10), mornings: 1)
  for at, entry in viewer.app.mistakes() {
    caption = viewer.caption("m" + right.repeat(at))
    (number, due) = (entry.count + 1, viewer.app.park.routine[entry.count])
    (done, replay) = (due.mistaken().title(), viewer.press("r"))
    expect caption == "Move {number}: {done} instead of {due.title()}"
    expect viewer.caption() == "Move {number} of 13: {due.title()}"
    expect replay.contains("Mistake: {done}, from ")
    _ = viewer.press("\r")
  }
}

test "a trace shows only the learners, so no line runs through a teacher who has moved since" {
  var viewer = Viewer(9, mornings: 8), unmoved = Viewer(9, mornings: 8)
  expect viewer.words("\t{down}m")[0] == "First made by Cleo on morning 1 → Gus → Hana"
  expect viewer.look().count_heads() == 12
  _ = unmoved.press("m")
  expect viewer.look() == unmoved.look()

  hops = [("Cleo", "Ada"), ("Cleo", "Bo"), ("Cleo", "Gus"), ("Gus", "Hana")]
  expect family_tree(viewer.app, viewer.app.mistakes()[0]).sight_lines
      .map(line => (line.from, line.to))
    == hops.map(((from, to)) => (viewer.spot_of(from), viewer.spot_of(to)))

  _ = viewer.press("m")
  expect viewer.look().count_heads() == 15 and viewer.place_of("Noor") == (5, 3)
}

test "r isn't offered for a mistake that nobody made on the last morning, and does nothing" {
  var viewer = Viewer(30, mornings: 2)
  screen = viewer.press("m" + right.repeat(3))
  expect viewer.heading() == "Mistake 4 of 7"
  expect viewer.press("r") == screen
  expect viewer.words()
    == ["First made by Ada on morning 1", "Remembered now by Ada, but not in the replay"]
  expect viewer.key_line() == "←→ mistakes  m back  q quit"
}

test "r replays the same wrong turn from another maker, who did make it on the last morning" {
  var viewer = Viewer(30, mornings: 2)
  expect viewer.heading("m{right}") == "Mistake 2 of 7"
  expect viewer.words()
    == ["First made by Cleo on morning 2 → Ada", "Made or remembered now by Ada, Cleo"]
  expect viewer.heading("r") == "Morning 2, paused" and viewer.caption().starts_with("Move 6 of 13")
  expect viewer.words().has("Mistake: Turn to the pond, from Cleo on morning 2")
}

test "after r, the words are still about whoever was chosen, and not the traced maker" {
  var viewer = Viewer(30, mornings: 2)
  expect viewer.heading("r{down}\rm{right}r") == "Morning 2, paused"
  expect viewer.caption() == "Move 6 of 13: Turn to the gate"
  expect viewer.marked_with('!') == "Ada, Cleo"
  expect viewer.words() == ["Mei knows the routine by heart."]
}

test "after r, a long list of makers is cut short as in any replay" {
  var viewer = Viewer(15, mornings: 2)
  expect viewer.heading("m" + right.repeat(6)) == "Mistake 7 of 8"
  expect viewer.words()[0] == "First made by Ivo on morning 1"
  expect viewer.caption("r").starts_with("Move 8 of 13") and viewer.marked_with('!').contains("Ivo")

  words = viewer.words()
  expect words[..2] == ["Leading: Finn (4), Hana (3)", "Waiting: Lena"]
  expect words[2].starts_with(
    "Mistake: Hail the Ferry, from Finn on morning 2, Dev on morning 2, Ivo on"
  )
  expect words[2].ends_with("…")
}

// Tries r in each trace, and returns how many of the mistakes aren't in the replay.
fn check_replays(edit viewer: Viewer) -> Int {
  var missing = 0
  for at, entry in viewer.app.mistakes() {
    // The replay that's opened between mornings tells whether the mistake is in it.
    move = viewer.press("r {left}" + right.repeat(entry.count))
    is_in_replay =
      move.contains("{group.name(entry.origin.person)} on morning {entry.origin.morning}")
    screen = viewer.press("\rm" + right.repeat(at))
    names = entry.carriers.map(person => group.name(person)).join(", ")
    expect screen.contains("r replay") == is_in_replay
    if is_in_replay {
      expect viewer.words()[1] == "Made or remembered now by {names}" and viewer.press("r") == move
    } else {
      expect viewer.words()[1] == "Remembered now by {names}, but not in the replay"
      expect viewer.press("r") == screen
      missing += 1
    }

    _ = viewer.press("\r")
  }

  missing
}

test "in every trace, r shows that very mistake, or else the screen says that it can't" {
  set_time_limit(120s)
  var missing = 0
  for seed in 21..=30 {
    var viewer = Viewer(seed, (200, 24))
    for walk in [down, left, down] {
      _ = viewer.press("{walk}{walk}\t{skip_morning}")
      missing += check_replays(edit viewer)
    }
  }

  expect missing >= 5
}
