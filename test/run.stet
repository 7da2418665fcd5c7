// Plays the built program, PROGRAM, on a terminal of its own: it covers the whole valley in
// streets, runs three centuries, inspects a plot, compares the town with its twins, takes back some
// strokes and quits.
import exec
import net
import settings
import tasks
import extra/tui

// Plays the program's output on `screen`, which is a terminal emulator, until that shows `text`.
fn wait_for(terminal: net.Conn, edit screen: tui.Pane, text: Str) {
  while not screen.frame(0).text().contains(text) {
    output = tasks.limit_waits(30s, () => terminal.next()) catch _ { none }
    _ = screen.push(output else panic("it didn't show {text}, but {screen.frame(0).text()}"))
  }
}

fn press(terminal: net.Conn, edit screen: tui.Pane, keys: Str, expected: Str) {
  terminal.add(keys.bytes)
  wait_for(terminal, edit screen, expected)
}

fn play(terminal: net.Conn, edit screen: tui.Pane) {
  wait_for(terminal, edit screen, "lay a road from the landing")

  // Every third row is a street, laid eastward and bridged on the way back. Two roads join them.
  press(terminal, edit screen, "HHHHKKK", "No route")
  for _ in 0..8 {
    press(terminal, edit screen, "r{"l".repeat(39)}b{"h".repeat(39)}r", "Press Space")
    press(terminal, edit screen, "jjj?", "You lay the ways")
    press(terminal, edit screen, "?", "Field")
  }

  press(terminal, edit screen, "LLrKKKKKrLLLLrJJJJJr", "min on foot from the landing")
  for decade in 1..=30 {
    press(terminal, edit screen, "d", " {1800 + 10 * decade}  paused")

    // One more cell of road makes a twin that's as large as the town.
    if decade == 1 {
      press(terminal, edit screen, "lrr]", "The works of 1810 are chosen")
    }
  }

  press(terminal, edit screen, "hKKkHHh2", "Rent, £ a year")
  press(terminal, edit screen, "Hji", "Auction of")
  press(terminal, edit screen, "it", "Without the works of 1810")
  press(terminal, edit screen, "[7", "Minutes saved by works of 1800")
  press(terminal, edit screen, "]w", "What the works of 1810 did")
  take_strokes_back(terminal, edit screen)
  press(terminal, edit screen, "wq", "Quit?")
  terminal.add("y".bytes)
}

// She turns out the tenant at 15,14, takes up eleven cells of the street, and takes it all back.
fn take_strokes_back(terminal: net.Conn, edit screen: tui.Pane) {
  press(terminal, edit screen, "wtr", "is in the way")
  header = copy screen.frame(0).text().lines()[0]
  press(terminal, edit screen, "\rrkxHH[", "The works of 1810 are chosen")
  press(terminal, edit screen, "uw", "What the works of 2100 did")
  press(terminal, edit screen, "w{"u".repeat(11)}", "Took back the stroke at 15,14.")
  wait_for(terminal, edit screen, header)
  wait_for(terminal, edit screen, "Auction of")
  press(terminal, edit screen, "u", "Nothing to take back this year.")
  press(terminal, edit screen, "w", "What the works of 1810 did")
}

fn main() {
  program = settings.program("PROGRAM") else panic("PROGRAM isn't set")
  options = exec.Start {
    input: :terminal,
    output: :terminal,
    rows: 28,
    columns: 120,
    input_permit: exec.any_input(),
  }

  :started(child) = exec.start("{program} 1", options) else panic("it didn't start")
  terminal = Exec.stream(child, :input) else panic("it has no terminal")
  var screen = tui.Pane.new(120, 28, 0)
  play(terminal, edit screen)

  // Read to the end, since it can't end while the terminal's buffer is full.
  while tasks.limit_waits(10s, () => terminal.next()) is not none {}
  if not exec.wait_for_end(child) is :exited(0) { panic("it didn't end cleanly") }
}
