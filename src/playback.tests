import ./group
import ./park { Park }

fn first_morning(seed: Int = 1) -> Playback {
  var park = Park(seed)
  Playback(park.practice())
}

test "everyone who moves goes through every phase in order, before the next move" {
  var playback = first_morning(each(1..=3))
  var seen = List.filled(routine.length, List.filled(group.size, List<Phase>()))
  while playback.status is :playing {
    for person in 0..group.size {
      seen[playback.count][person].push(phase(playback.round(), person, playback.tick))
    }

    playback.advance()
  }

  for count, round in playback.morning {
    for person, action in round.actions {
      edit phases = seen[count][person]
      phases.dedup()
      expect phases == match action?.cue.start {
        none => copy Phase.all[..1]
        some(0) => copy Phase.all[1..]
        else => copy Phase.all[..]
      }
    }
  }
}

test "jumping stops at the ends of the routine" {
  var playback = first_morning()
  playback.jump(-1)
  expect playback.count == 0
  for _ in 0..20 { playback.jump(1) }
  expect playback.count == 12 and playback.tick == 0
}

test "a jump while paused shows everyone holding the move" {
  var playback = first_morning()
  playback.pause_or_resume()
  playback.jump(each(0..routine.length))
  expect playback == Playback.paused_at(playback.morning, playback.count)
  for person, action in playback.round().actions {
    expect phase(playback.round(), person, playback.tick)
      == if action is none { :still } else { :holding }
  }
}

expect Speed.all.all(
  speed => speed.faster().tick_time <= speed.tick_time <= speed.slower().tick_time
)
