// The page of help, which covers the park while it's open.
import extra/term_ui as ui
import extra/tui { Key }

const closing_keys: List<Key> = [:char('?'), :char(' '), :escape, :enter]

// These just fill a screen of 80 by 24.
const paragraphs: List<Text> = [
  "The three in white know the routine by heart. The others copy someone who is in front of them "
    + "and in plain view, a moment late. With nobody to copy they go by memory, or else they wait. "
    + "Heads point the way that people face. Whatever is copied often enough sticks, right or "
    + "wrong. A wrong habit fades only when a teacher stands close in front.",
  """
    Between mornings
      space    begin the next morning
      arrows   move a teacher, and tab picks another
      u        send that teacher back to their last morning's spot, if it's free
      t        turn the group, to see who could follow
      f        forecast the next morning, as it would go if nobody slipped
      m        trace the mistakes, and r replays the last morning
    In a forecast, space, the arrows, tab and u work too, and f goes back
      , .      go to another move
      b        put the teacher on the spot that gives the most helped moves
      A right move is "known" if it's sure already, and otherwise "helped".
    During a morning
      space    pause, and enter skips the rest, or goes on once it's over
      ← →      go to another move
      ↑ ↓      see through someone's eyes
      + -      change the speed
    """,
]

// Returns true when the viewer closes it.
pub fn show() -> Bool {
  var is_closed = false
  ui.dialog("help", "Help (? closes)", width: :fill, height: :fill, () => {
    ui.text(paragraphs.join("\n\n"))
    if ui.is_pressed(:char('q')) { ui.quit() }
    is_closed = closing_keys.any(key => ui.is_pressed(key))
  })

  is_closed
}
