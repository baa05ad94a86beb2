// Types into the built program, PROGRAM, on a terminal of its own, and checks what it draws.
import exec
import net
import settings
import tasks
import extra/tui

// Plays the program's output on `screen`, which is a terminal emulator, until that shows `text`.
fn wait_for(terminal: net.Conn, edit screen: tui.Pane, text: Str) {
  while not screen.frame(0).text().contains(text) {
    output = tasks.limit_waits(10s, () => terminal.next()) catch _ { none }
    _ = screen.push(output else panic("it didn't show {text}, but {screen.frame(0).text()}"))
  }
}

fn main() {
  program = settings.program("PROGRAM") else panic("PROGRAM isn't set")
  options = exec.Start {
    input: :terminal,
    output: :terminal,
    rows: 24,
    columns: 80,
    input_permit: exec.any_input(),
  }

  :started(child) = exec.start("{program} 1", options) else panic("it didn't start")
  terminal = Exec.stream(child, :input) else panic("it has no terminal")
  var screen = tui.Pane.new(80, 24, 0)
  wait_for(terminal, edit screen, "Placing Mei")
  terminal.add("\t".bytes)
  wait_for(terminal, edit screen, "Placing Noor")

  // The first morning starts in real time, at the highest speed.
  terminal.add(" ++".bytes)
  wait_for(terminal, edit screen, "Move 2 of 13")

  // It stays on its last move, and a late pause doesn't begin the next.
  terminal.add("\x1b[C".repeat(11).bytes)
  wait_for(terminal, edit screen, "Morning 1, over")
  terminal.add(" \r".bytes)

  // Then a long season goes by, with each morning skipped.
  for morning in 2..=200 {
    wait_for(terminal, edit screen, "Before morning {morning} ")
    terminal.add(" \r".bytes)
  }

  wait_for(terminal, edit screen, "Before morning 201 ")
  terminal.add("m".bytes)
  wait_for(terminal, edit screen, "First made by")

  // A forecast still opens, and finds a better spot.
  terminal.add("mf".bytes)
  wait_for(terminal, edit screen, "With Noor on the best spot")
  terminal.add("b".bytes)
  wait_for(terminal, edit screen, "Noor is on a best spot.")

  // The key that it offers takes that back.
  wait_for(terminal, edit screen, "u undo")
  terminal.add("u".bytes)
  wait_for(terminal, edit screen, "With Noor on the best spot")
  terminal.add("q".bytes)

  // Read to the end, since it can't end while the terminal's buffer is full.
  while tasks.limit_waits(10s, () => terminal.next()) is not none {}
  if not exec.wait_for_end(child) is :exited(0) { panic("it didn't end cleanly") }
}
