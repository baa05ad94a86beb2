// Chooses the screen, and handles the keys that work on all of them.
import extra/term_ui as ui
import ./app { App }
import ./arranging

// This runs again after every key or timer, so the state changes only inside a handler.
pub fn show(edit app: App) {
  arranging.handle_keys(edit app)
  if ui.is_pressed(:char('q')) { ui.quit() }
  arranging.describe(app).show(app.seed)
}
