// The page of help, which covers the park while it's open.
import extra/term_ui as ui
import extra/tui { Key }

const closing_keys: List<Key> = [:char('?'), :char(' '), :escape, :enter]

const paragraphs: List<Text> = [
  "The three in white know the routine by heart. The others copy someone who is in front of them "
    + "and in plain view, a moment late. With nobody to copy they go by memory, or else they wait. "
    + "Each head points the way that its owner faces.",
  "Whatever is copied often enough sticks, right or wrong. A wrong habit fades only when a teacher "
    + "stands close in front.",
  """
    Between mornings
      space    begin the next morning
      arrows   move a teacher, and tab picks another
      t        turn the group, to see who could follow
      m        trace the mistakes
      r        replay the last morning
    During a morning
      space    pause, and enter skips to the end
      ← →      go to another move
      ↑ ↓      see through someone's eyes
      + -      change the speed
    """,
]

// Returns true when the viewer closes it.
pub fn show() -> Bool {
  var is_closed = false
  ui.dialog("help", "Help (? closes)", width: :fill, height: :fill, () => {
    ui.text(paragraphs.join("\n\n"))
    if ui.is_pressed(:char('q')) { ui.quit() }
    is_closed = closing_keys.any(key => ui.is_pressed(key))
  })

  is_closed
}
