// The help, and the keys that the screen lists.
import ./game { Game, escape }

test "the keys and the help fit on a screen of 80 by 24" {
  var game = Game((80, 24))
  expect game.press("").contains("q quit")
  screen = game.press("?")
  expect screen.contains("You lay the ways") and screen.contains("seed is 1.")
  expect not game.press(escape).contains("You lay the ways")
}

test "the help gives the keys that compare and mentions withdrawn bids, at 80 by 24" {
  var game = Game((80, 24))
  screen = game.press("rht?")
  for words in ["│ 1 to 7, c ", "│ [, ] ", "│ t ", "│ w ", "withdrawn bids", "Esc closes this."] {
    expect screen.contains(words)
  }

  expect screen.contains("19,13") and screen.contains("Without the works of 1800")
}

test "the help and each pen's hint give u, at 80 by 24" {
  var game = Game((80, 24))
  hint = copy game.press(each("r", "b", "f", "x")).lines()[22].trim()
  expect hint.starts_with("Move to ") and hint.ends_with(". Esc lifts the pen. Undo with u.")
  expect game.press("?")
    .contains("│ u                 takes back this year's latest stroke of the pen")
}
