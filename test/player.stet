// Helps the scripts to play the built program, PROGRAM, on a terminal of its own.
import exec
import settings
import tasks
import extra/tui

// `screen` is a terminal emulator, which the program's output is played on.
pub type Game { child: exec.Child, screen: tui.Pane }

// Starts the program in the valley of seed 1.
pub fn Game.new() -> Game {
  program = settings.program("PROGRAM") else panic("PROGRAM isn't set")
  options = exec.Start {
    input: :terminal,
    output: :terminal,
    rows: 28,
    columns: 120,
    input_permit: exec.any_input(),
  }

  :started(child) = exec.start("{program} 1", options) else panic("it didn't start")
  var game = Game { child, screen: tui.Pane.new(120, 28, 0) }
  game.wait_for("lay a road from the landing")
  game
}

fn Game.next_output(self, limit: Duration) -> List<u8>? {
  terminal = Exec.stream(@child, :input) else panic("it has no terminal")
  tasks.limit_waits(limit, () => terminal.next())
}

pub fn Game.text(self) -> Text { @screen.frame(0).text() }

// Plays the next piece of output on the screen. Returns false if none came in time.
fn Game.watch(edit self, limit: Duration) -> Bool {
  output = @next_output(limit) catch _ { none }
  _ = @screen.push(output else return false)
  true
}

pub fn Game.wait_for(edit self, text: Str) {
  while not @text().contains(text) {
    if not @watch(30s) { panic("it didn't show {text}, but {@text()}") }
  }
}

pub fn Game.type_keys(self, keys: Str) {
  terminal = Exec.stream(@child, :input) else panic("it has no terminal")
  terminal.add(keys.bytes)
}

pub fn Game.press(edit self, keys: Str, expected: Str) {
  @type_keys(keys)
  @wait_for(expected)
}

// Every third row is a street, laid eastward and bridged on the way back. Two roads join them.
pub fn Game.cover_valley_in_streets(edit self) {
  @press("HHHHKKK", "No route")
  for _ in 0..8 {
    @press("r{"l".repeat(39)}b{"h".repeat(39)}r", "Press Space")
    @press("jjj?", "You lay the ways")
    @press("?", "Field")
  }

  @press("LLrKKKKKrLLLLrJJJJJr", "min on foot from the landing")
}

// Repeats a key 30 times a second, after the pause that a keyboard leaves before the first repeat.
pub fn Game.hold(edit self, key: Str, presses: Int) {
  for done in 0..presses {
    @type_keys(key)
    next = Clock.monotonic() + if done == 0 { 400ms } else { 33ms }
    while Clock.monotonic() < next { _ = @watch(next - Clock.monotonic()) }
  }
}

pub fn Game.expect_exit(self, code: Int) {
  // Read to the end, since it can't end while the terminal's buffer is full.
  while @next_output(30s) is not none {}
  if not (exec.wait_for_end(@child) is :exited(status) and status == code) {
    panic("it didn't end with status {code}")
  }
}
