// On each screen, every key does what the screen says, and the others do nothing.
import ./group
import ./routine
import ./viewer { Viewer, down, left, right, skip_morning, up }

const enter = "\r"
const tab = "\t"
const escape = "\x1b"

// Each of these leads to a screen in park 9, with room to go either way in everything.
const to_arranging = "{skip_morning}\t{down}t"
const to_forecasting = "{to_arranging}f."
const to_playing = "{skip_morning} {right}{right}{down}{down}"
const to_paused = "{to_playing} "
const to_tracing = "{skip_morning}m{right}"

// All that a key could change, in words.
fn facts(viewer: Viewer) -> List<Text> {
  app = viewer.app
  screen: List<Text> = match app.mode {
    :arranging => ["between mornings"]
    :forecasting(shown) => ["forecast", "move {shown.count + 1}"]
    :watching(playback) => ["{playback.status}", "move {playback.count + 1}"]
    :tracing(trace) => ["tracing", "mistake {trace.at + 1}"]
  }

  screen
    + [
      "morning {app.park.mornings_done}",
      "placing {group.name(app.teacher)}",
      "facing the {app.preview.landmark}",
      "following {if app.watched is some(person) { group.name(person) } else { "nobody" }}",
      "{app.speed} speed",
      if app.shows_help { "help" } else { "no help" },
      if viewer.session.has_quit() { "quit" } else { "running" },
    ]
    + List.filled_by(group.size, person => {
      spot = app.park.formation.spots[person]
      "{group.name(person)} at {spot.x} {spot.y}"
    })
}

fn all_keys() -> List<Text> {
  List.filled_by(95, at => "{Char(u8(32 + at))}") + [enter, tab, escape, up, down, left, right]
}

// Tries every key on the screen that `path` leads to, and returns what each changes, if anything.
fn effects(path: Str) -> Map<Text, Text> {
  var start = Viewer(9)
  _ = start.press(path)
  effects_from(start)
}

fn effects_from(start: Viewer) -> Map<Text, Text> {
  var found = Map<Text, Text>()
  before = facts(start)
  for key in all_keys() {
    var viewer = start.twin()
    _ = viewer.press(key)
    news = facts(viewer).filter(fact => not before.has(fact))
    if not news.is_empty() { found[key] = news.join(", ") }
  }

  found
}

fn key_line(path: Str) -> Text {
  var viewer = Viewer(9)
  viewer.key_line(path)
}

test "between mornings, each key does what the screen says" {
  expect key_line(to_arranging)
    == "space go  ←↑↓→ move  tab next  t turn  f forecast  r replay  m mistakes  q quit"

  // Noor is at 4 2, and skips over the learners next to her.
  expect effects(to_arranging) == Map.of_pairs([
    (" ", "playing, move 1, morning 2"),
    (up, "Noor at 4 0"),
    (down, "Noor at 4 4"),
    (left, "Noor at 1 2"),
    (right, "Noor at 5 2"),
    (tab, "placing Otto"),
    ("u", "Noor at 4 0"),
    ("t", "facing the gate"),
    ("f", "forecast, move 4"),
    ("r", "playing, move 1"),
    ("m", "tracing, mistake 1"),
    ("?", "help"),
    ("q", "quit"),
  ])
}

test "in a forecast, each key does what the screen says" {
  expect key_line(to_forecasting)
    == "space go  ←↑↓→ move  tab next  b best spot  u undo  , . moves  f back  q quit"
  expect effects(to_forecasting) == Map.of_pairs([
    (" ", "playing, move 1, morning 2"),
    (up, "Noor at 4 0"),
    (down, "Noor at 4 4"),
    (left, "Noor at 1 2"),
    (right, "Noor at 5 2"),
    (tab, "placing Otto"),
    ("b", "Noor at 3 4"),
    ("u", "Noor at 4 0"),
    (",", "move 4"),
    (".", "move 6"),
    ("f", "between mornings"),
    (enter, "between mornings"),
    (escape, "between mornings"),
    ("?", "help"),
    ("q", "quit"),
  ])
}

test "during a morning, each key does what the screen says" {
  (path, space, after_space) = each((to_playing, "pause", "paused"), (to_paused, "play", "playing"))
  expect key_line(path) == "space {space}  ←→ moves  ↑↓ people  +- speed  enter skip  q quit"
  expect effects(path) == Map.of_pairs([
    (" ", after_space),
    (left, "move 2"),
    (right, "move 4"),
    (up, "following Mei"),
    (down, "following Otto"),
    (tab, "following Otto"),
    ("+", "brisk speed"),
    ("=", "brisk speed"),
    ("-", "slow speed"),
    (enter, "between mornings"),
    ("?", "help"),
    ("q", "quit"),
  ])
}

test "once a morning is over, each key does what the screen says" {
  var viewer = Viewer(9)
  _ = viewer.press(to_playing + right.repeat(10))
  _ = viewer.wait(10s)
  expect viewer.key_line() == "←→ moves  ↑↓ people  +- speed  enter done  q quit"
  expect effects_from(viewer) == Map.of_pairs([
    (left, "paused, move 12"),
    (right, "paused"),
    (up, "following Mei"),
    (down, "following Otto"),
    (tab, "following Otto"),
    ("+", "brisk speed"),
    ("=", "brisk speed"),
    ("-", "slow speed"),
    (enter, "between mornings"),
    ("?", "help"),
    ("q", "quit"),
  ])
}

test "in a trace, each key does what the screen says" {
  expect key_line(to_tracing) == "←→ mistakes  r replay this move  m back  q quit"
  expect effects(to_tracing) == Map.of_pairs([
    (left, "mistake 1"),
    (right, "mistake 3"),
    (tab, "mistake 3"),
    ("r", "paused, move 8"),
    ("m", "between mornings"),
    (enter, "between mornings"),
    (escape, "between mornings"),
    ("?", "help"),
    ("q", "quit"),
  ])
}

test "while the help is open, keys only close it or quit" {
  expect effects(each(to_arranging, to_forecasting, to_playing, to_tracing) + "?") == Map.of_pairs([
    ("?", "no help"),
    (" ", "no help"),
    (enter, "no help"),
    (escape, "no help"),
    ("q", "quit"),
  ])
}

test "a refusal to go back stays until another of that screen's keys, and doesn't come back" {
  (open, own_keys) = each(("", "tfrm ?"), ("f", "b,. f?{enter}{escape}"))
  var start = Viewer(9)
  refusal = start.caption("{left}{tab}{left}{left}{tab}{tab}{open}u")
  expect refusal.contains("can't go back") and start.wait(1s).contains(refusal)

  // Some of them have nothing else to do, as Mei is by the pond and there has been no morning.
  for key in all_keys() {
    var viewer = start.twin()
    is_own = [tab, up, down, left, right].has(key) or own_keys.contains(key)
    expect viewer.press(key).contains(refusal) == not is_own
    if is_own { expect not viewer.press(enter).contains(refusal) }
  }
}

test "the help gives each key its job" {
  var viewer = Viewer()
  rows = viewer.press("?").lines().map(line => line.replace("│", " ").words().list().join(" "))
  expect rows.join("\n").contains("""
    Between mornings
    space begin the next morning
    arrows move a teacher, and tab picks another
    u send that teacher back to their last morning's spot, if it's free
    t turn the group, to see who could follow
    f forecast the next morning, as it would go if nobody slipped
    m trace the mistakes, and r replays the last morning
    In a forecast, space, the arrows, tab and u work too, and f goes back
    , . go to another move
    b put the teacher on the spot that gives the most helped moves
    A right move is "known" if it's sure already, and otherwise "helped".
    During a morning
    space pause, and enter skips the rest, or goes on once it's over
    ← → go to another move
    ↑ ↓ see through someone's eyes
    + - change the speed
    """)
}

test "the help shows whole at 80 by 24" {
  var viewer = Viewer()
  _ = viewer.press(each("", "f"))
  rows = viewer.press("?").lines()
  expect rows[1].contains("The three in white")
    and rows.any(row => row.contains("change the speed"))
  expect not rows.any(row => row.contains("…"))
}

test "replay and mistakes aren't offered before the first morning" {
  expect key_line("") == "space go  ←↑↓→ move  tab next  t turn  f forecast  q quit"
}

test "the preview, the teachers and the mistakes each go around in a ring" {
  var viewer = Viewer(9)
  for landmark in ["sunrise", "gate", "pines", "pond"] {
    expect viewer.press("t").contains("If everyone faced the {landmark}")
  }

  expect viewer.press("{skip_morning}\t\t\t").contains("Placing Mei")
  expect viewer.press("m{left}").starts_with("Mistake 4 of 4")
  expect viewer.press(right).starts_with("Mistake 1 of 4")
}

test "plus and minus go through the speeds one at a time, and stop at the ends" {
  var viewer = Viewer(9)
  _ = viewer.press(" ")
  headings = "--++++---".char_list().map(key => viewer.heading("{key}"))
  expect headings == [
    "Morning 1, half speed",
    "Morning 1, half speed",
    "Morning 1",
    "Morning 1, double speed",
    "Morning 1, five times speed",
    "Morning 1, five times speed",
    "Morning 1, double speed",
    "Morning 1",
    "Morning 1, half speed",
  ]
}

// How long each of the first few moves takes after these keys, on a clock that goes by `step`.
fn move_times(keys: Str, moves: Size, step: Duration) -> List<Duration> {
  var viewer = Viewer(9), times = List<Duration>.filled(moves, 0s)
  _ = viewer.press(" {keys}")
  while viewer.app.mode is :watching(playback)
      and playback.status is :playing
      and playback.count < moves {
    times[playback.count] += step
    viewer.session.advance(step)
    _ = viewer.press("")
  }

  times
}

test "at half speed, each move takes twice as long" {
  set_time_limit(120s)
  var doubled = move_times("", routine.length, 90ms).map(time => time * 2)
  doubled[0] -= 90ms  // The tick that's under way when the key is pressed isn't stretched.
  expect move_times("-", routine.length, 90ms) == doubled
}

test "the faster speeds are as fast as their names" {
  (keys, factor) = each(("+", 2), ("++", 5))
  expect move_times(keys, 1, 9ms)[0] * factor == move_times("", 1, 90ms)[0]
}
