// A chart of what each learner remembers of each move, or of how it would go for them.
import extra/tui { Color, Frame, Style }
import ./forecast { Outcome }
import ./group { Person }
import ./palette
import ./park { Morning, Park }
import ./playback { Playback }
import ./round { Knowledge }
import ./routine { Count, Move, Routine }
import ./scene

const grid_left = 6
const grid_top = 2
pub const width = grid_left + routine.length + 1

// This is enough for every learner. The key goes below them, as far as there's room.
pub const min_rows = grid_top + group.size - group.teacher_count

// Each is by person, and then by move.
pub type Grid = memories(List<List<Knowledge>>) | outcomes(List<List<Outcome>>)

pub data Chart {
  moves: Routine,
  grid: Grid,
  count: Count? = none,    // the move to highlight
  person: Person? = none,  // the learner to highlight
}

pub fn Chart.new(park: Park) -> Chart {
  Chart { moves: park.routine, grid: :memories(memories(park)) }
}

fn memories(park: Park) -> List<List<Knowledge>> {
  List.filled_by(group.size, person => {
    List.filled_by(routine.length, count => park.knowledge(person, count))
  })
}

// The park has already learned from the whole morning, so the moves that are still to be shown are
// put back as they were.
pub fn during(park: Park, playback: Playback, person: Person?) -> Chart {
  var knowledge = memories(park)
  for count in playback.count..routine.length {
    for who, performer in playback.morning[count].people {
      knowledge[who][count] = performer.knowledge
    }
  }

  Chart { moves: park.routine, grid: :memories(knowledge), count: playback.count, person }
}

pub fn of_forecast(moves: Routine, morning: Morning, count: Count) -> Chart {
  outcomes =
    List.filled_by(group.size, person => morning.map(round => forecast.outcome(round, person)))
  Chart { moves, grid: :outcomes(outcomes), count }
}

pub fn Chart.draw(self, edit frame: Frame) {
  for row in 0..frame.rows {
    frame.put(0, row, " ".repeat(frame.columns), on_night(palette.ink))
  }

  frame.put(1, 0, @grid.title(), Style { ..on_night(palette.ink), bold: true })
  for count, move in @moves {
    frame.put(grid_left + count, 1, symbol(move), Style {
      ..on_night(palette.ink),
      reverse: @count == count,
    })
  }

  for person in group.teacher_count..group.size {
    row = grid_top + person - group.teacher_count
    frame.put(1, row, group.name(person), Style {
      ..on_night(palette.ink),
      reverse: @person == person,
    })

    for count in 0..routine.length {
      (glyph, style) = match @grid {
        :memories(knowledge) => cell(knowledge[person][count])
        :outcomes(outcomes) => outcome_cell(outcomes[person][count])
      }

      frame.put(grid_left + count, row, glyph, style)
    }
  }

  match @grid {
    :memories(_) => draw_memory_key(edit frame)
    :outcomes(_) => draw_outcome_key(edit frame)
  }
}

table Grid.title(self) -> Str {
  :memories(_) => "What they remember"
  :outcomes(_) => "If nobody slips"
}

const key_row = min_rows + 1

fn draw_memory_key(edit frame: Frame) {
  frame.put(1, key_row, "▃ hazy", hazy)
  frame.put(10, key_row, "▇ sure", sure)
  frame.put(1, key_row + 1, "! wrong  ! habit", on_night(palette.mistake))
  frame.put(10, key_row + 1, "!", sure_but_wrong)
}

fn draw_outcome_key(edit frame: Frame) {
  for at, outcome in Outcome.all {
    (glyph, style) = outcome_cell(outcome)
    frame.put(1 + 10 * (at % 2), key_row + at / 2, "{glyph} {outcome.name}", style)
  }
}

fn on_night(color: Color) -> Style { Style { color, background: palette.night } }

const hazy = on_night(palette.hazy_memory)
const sure = on_night(palette.Hesitation.on_time.color)
const sure_but_wrong = Style { ..on_night(palette.mistake), reverse: true }

// A bar for each strength that isn't yet sure.
const bars: [Text; 7] = ["▁", "▁", "▂", "▃", "▄", "▅", "▅"]

fn cell(knowledge: Knowledge) -> (Str, Style) {
  match knowledge {
    :nothing => ("·", on_night(palette.faint))
    :by_heart => ("▇", sure)
    :remembered(kept) if not kept.version.is_right() => {
      ("!", if kept.is_sure() { sure_but_wrong } else { on_night(palette.mistake) })
    }
    :remembered(kept) if kept.is_sure() => ("▇", sure)
    :remembered(kept) => (bars[kept.strength - 1], hazy)
  }
}

table outcome_cell(outcome: Outcome) -> (Str, Style) {
  :helped  => ("+", on_night(palette.ink))
  :waiting => ("?", on_night(palette.Hesitation.waiting.color))
  :wrong   => ("!", on_night(palette.mistake))
  :known   => ("▇", sure)
}

table symbol(move: Move) -> Str {
  :step(:forward) => "↑"
  :step(:back)    => "↓"
  :step(:left)    => "←"
  :step(:right)   => "→"
  :pause(_)       => "o"
  :turn(facing)   => scene.arrow(facing)
}
