// Laying ways and taking them up.
import ./game { Game, escape }

test "a pen lays a way wherever the cursor goes, until it's lifted" {
  var game = Game()
  expect game.press("").contains("Press r")
  expect game.press("rhhh").contains("╺━━━━━◆◆")
  game.press("fjj{escape}j")
  expect [game.ground_at(17, 13), game.ground_at(17, 15), game.ground_at(17, 16)]
    == [:road, :footpath, :field]
}

test "a road stops at the river, and goes on from the end of a bridge" {
  var game = Game()
  expect game.press("rL").contains("Press b to bridge the river.")
    and game.ground_at(21, 13) == :river
  game.press("bL")
  expect [
    game.ground_at(21, 13),
    game.ground_at(23, 13),
    game.ground_at(24, 13),
    game.ground_at(26, 13),
  ] == [:bridge, :bridge, :road, :road]
}

test "x takes up ways, and leaves the landing" {
  var game = Game()
  game.press("rhhblllxhhh")
  expect game.town().land == Game().town().land
}

test "the pen stops at a home, and clears it only after Enter" {
  var game = Game()
  game.press("rHHdl")
  expect game.press("rJ").contains("is in the way") and game.ground_at(11, 14) == :field
  expect not game.press("\r").contains("is in the way") and game.ground_at(11, 14) == :road
}
