// A Session runs the view with no terminal.
import extra/tui { Frame }

const left = "\x1b[D"

type Game { state: App, session: ui.Session }

fn Game.new(size: (Int, Int) = (120, 30)) -> Game {
  Game { state: App.new(1), session: ui.Session.new(size) }
}

fn Game.frame(edit self) -> Frame {
  @session.render((edit provider) => with ui.View = edit provider { show(edit @state) })
}

// Returns the text on the screen after these keys are typed.
fn Game.press(edit self, keys: Str) -> ignorable Text {
  @session.send_keys(keys, uses_alt: false)
  @frame().text()
}

test "the game opens on the river, with the cursor at the landing" {
  var game = Game()
  expect game.press("").contains("◆◆~") or game.press("").contains("◆◆ ~")
  expect ui.highlighted_text(game.frame()).contains("◆◆")
}

test "arrows and letters move the cursor, as far as the edge" {
  var game = Game()
  landing = game.state.cursor
  game.press("{left}hjK")
  expect game.state.cursor == landing - 2 - 4 * grid.columns
  game.press("HHHHHHKKK")
  expect game.state.cursor == 0
}

test "a small screen scrolls to keep the cursor in sight" {
  var game = Game((60, 12))
  expect game.press("").contains("◆◆")
  expect not game.press("JJJ").contains("◆◆")
}
