// Laying ways and taking them up.
import ./game { Game, escape, position }

test "a pen lays a way wherever the cursor goes, until it's lifted" {
  var game = Game()
  expect game.press("").contains("Press r")
  expect game.press("rhhh").contains("╺━━━━━◆◆")
  game.press("fjj{escape}j")
  expect [game.ground_at(17, 13), game.ground_at(17, 15), game.ground_at(17, 16)]
    == [:road, :footpath, :field]
}

test "a road stops at the river, and goes on from the end of a bridge" {
  var game = Game()
  expect game.press("rL").contains("Press b to bridge the river.")
    and game.ground_at(21, 13) == :river
  game.press("bL")
  expect [
    game.ground_at(21, 13),
    game.ground_at(23, 13),
    game.ground_at(24, 13),
    game.ground_at(26, 13),
  ] == [:bridge, :bridge, :road, :road]
}

test "a bridge goes on as a footpath, if that was chosen last" {
  var game = Game()
  screen = game.press("fbL")
  expect [21, 22, 23, 24, 25].map(column => game.ground_at(column, 13))
    == [:bridge, :bridge, :bridge, :footpath, :footpath]
  expect screen.lines().any(line => line.starts_with("Move to lay a footpath."))
  expect game.state.cursor == position(25, 13) and screen.contains("7 min on foot from the landing")
}

test "a bridge stops at a field, and leaves nothing to take back" {
  var game = Game()
  expect game.press("bH").contains("A bridge has to stand in the river.")
  expect game.state.cursor == position(19, 13) and game.ground_at(19, 13) == :field
  expect game.press("u").contains("Nothing to take back this year.")
}

test "x takes up ways, and leaves the landing" {
  var game = Game()
  game.press("rhhblllxhhh")
  expect game.town().land == Game().town().land
}

test "the pen stops at a home, and clears it only after Enter" {
  var game = Game()
  game.press("rHHdl")
  expect game.press("rJ").contains("is in the way") and game.ground_at(11, 14) == :field
  expect not game.press("\r").contains("is in the way") and game.ground_at(11, 14) == :road
}

test "the pen clears an empty building without asking" {
  var game = Game()
  screen = game.press("rHHnLllllxnhhk")
  expect game.state.cursor == position(17, 12)
  expect screen.contains("Empty since 1802") and screen.contains(" 8 empty")
  expect game.press("r").contains(" 7 empty") and game.ground_at(17, 12) == :road
}
