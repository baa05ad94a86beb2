// What the two screens between mornings, arranging and forecasting, have in common: the keys that
// place the teachers, and the line above the lawn.
import extra/term_ui as ui
import extra/tui { Key }
import ./app { App }
import ./group

// A key, and what it does.
pub data Binding { key: Key, action: fn(edit App) }

const shared_bindings: List<Binding> = [
  Binding { key: :up, action: App.move_teacher(_, :north) },
  Binding { key: :right, action: App.move_teacher(_, :east) },
  Binding { key: :down, action: App.move_teacher(_, :south) },
  Binding { key: :left, action: App.move_teacher(_, :west) },
  Binding { key: :tab, action: App.next_teacher },
  Binding { key: :char('u'), action: App.send_teacher_back },
  Binding { key: :char(' '), action: App.begin_morning },
  // It opens the help on every screen, and is here so that it takes away a refusal too.
  Binding { key: :char('?'), action: App.open_help },
]

// Each of a screen's keys takes away a refusal, even if it has nothing else to do.
pub fn handle_keys(edit app: App, own_bindings: [Binding]) {
  for binding in shared_bindings + own_bindings {
    if ui.is_pressed(binding.key) {
      app.dismiss_refusal()
      binding.action(edit app)
    }
  }
}

// The bottom row begins with these.
pub const key_hints: List<(Text, Text)> = [("space", "go"), ("←↑↓→", "move"), ("tab", "next")]

// Names the chosen teacher, and then gives `detail`. A refusal takes the place of both.
pub fn caption(app: App, detail: Str) -> Text {
  name = group.name(app.teacher)
  match app.blocker {
    some(other) => "{name} can't go back: {group.name(other)} is on that spot."
    none => "Placing {name}. {detail}"
  }
}
