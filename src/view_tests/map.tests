// The cursor, and how the map fits on the screen.
import extra/term_ui as ui
import ../grid
import ./game { Game, arrows_shown }

test "the game opens on the river, with the cursor at the landing" {
  var game = Game()
  expect game.press("").contains("◆◆~") or game.press("").contains("◆◆ ~")
  expect ui.highlighted_text(game.frame()).contains("◆◆")
}

test "arrows and letters move the cursor, as far as the edge" {
  var game = Game()
  landing = game.state.cursor
  game.press("\x1b[DhjK")
  expect game.state.cursor == landing - 2 - 4 * grid.columns
  game.press("HHHHHHKKK")
  expect game.state.cursor == 0
}

test "Shift and an arrow move the cursor five cells" {
  var game = Game()
  expect game.press("\x1b[1;2D\x1b[1;2A").lines()[0].ends_with(" 15,8")
}

test "the header always ends with the cursor's column and row" {
  var game = Game(each((80, 24), (50, 24)))
  for (keys, place) in [
    ("", "20,13"),
    ("rh", "19,13"),
    ("t7HHHHKKK", "1,1"),
    ("LLLLLLLLJJJJJ", "40,24"),
    (each("i", "w"), "40,24"),
  ] {
    expect game.press(keys).lines()[0].ends_with(" {place}")
  }
}

test "a small screen scrolls to keep the cursor in sight" {
  var game = Game((60, 12))
  expect game.press("").contains("◆◆")
  expect not game.press("JJJ").contains("◆◆")
}

test "the whole valley fits 114 by 28, or 154 by 29 in any coloring" {
  (size, keys) = each(((114, 28), "1"), ((154, 29), each("2", "7")))
  var game = Game(size)
  lines = game.press("HHHHKKKrrLLLLLLLLJJJJJrr{keys}").lines().map(line => copy line)
  expect lines[1].starts_with("•") and lines[grid.rows].contains("•")
}

test "a cropped map has an arrow on each side that has more" {
  (size, keys, arrows) = each(
    ((80, 24), "", "◀▲▼▶"),
    ((80, 24), "7", "◀▲▼▶"),
    ((80, 24), "HHHHKKK", "▼▶"),
    ((80, 24), "LLLLJJJ", "◀▲"),
    ((113, 27), "HHHHKKK", "▼▶"),
    ((113, 27), "LLLLJJJ", "◀▲"),
    ((114, 28), "", ""),
    ((114, 28), "2", "◀▶"),
    ((80, 60), "", "◀▶"),
    ((154, 29), "7", ""),
  )
  var game = Game(size)
  expect arrows_shown(game.press(keys)) == arrows
}

test "an arrow never hides the cursor" {
  var game = Game((80, 5))
  expect game.press("").contains("◆◆")
}

test "any keys can be pressed on a screen of any size" (choices: [u8; 30], columns: u8, rows: u8) {
  keys = "hjklhjklHJKLrbfxu\r\x1b nd+-c1234567i?t[]w".char_list()
  var game = Game((columns, rows % 40))
  game.press("rHn")
  for choice in choices {
    game.press("{keys[choice % keys.size]}")
    book = game.town().register
    expect game.town().population() == book.arrivals - book.departures
  }
}
