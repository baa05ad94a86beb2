// Chooses the screen, and handles the keys that work on all of them.
import extra/term_ui as ui
import ./app { App }
import ./arranging
import ./forecasting
import ./help
import ./tracing
import ./watching

// This runs again after every key or timer, so the state changes only inside a handler.
pub fn show(edit app: App) {
  // A morning stays on the screen until Enter, so a key that's meant for it can't begin another.
  claim if old app.mode is :watching(_) {
    app.park.mornings_done == old app.park.mornings_done
      and (app.mode is :watching(_) or ui.is_pressed(key: :enter) returned true)
  }

  match app.mode {
    :arranging => arranging.handle_keys(edit app)
    :forecasting(_) => forecasting.handle_keys(edit app)
    :watching(_) => watching.handle_keys(edit app)
    :tracing(_) => tracing.handle_keys(edit app)
  }

  if ui.is_pressed(:char('?')) { app.open_help() }
  if ui.is_pressed(:char('q')) { ui.quit() }
  page = match app.mode {
    :arranging => arranging.describe(app)
    :forecasting(shown) => forecasting.describe(app, shown)
    :watching(playback) => watching.describe(app, playback)
    :tracing(trace) => tracing.describe(app, trace)
  }

  page.show(app.seed)
  if app.shows_help and help.show() { app.close_help() }
}
