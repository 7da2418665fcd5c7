// The twin, and what the keys do while it's shown.
import ./game { Game, end_of_run, escape, position, two_works }

test "t switches to the town without the latest works, and leaves the cursor where it was" {
  var game = Game()
  game.press(two_works)
  hers = game.go_to(position(20, 14))
  expect hers.contains("Tate's pharmacy") and hers.contains("Rent £170,") and hers.contains("═")
  expect not hers.contains("Without the works")

  twin = game.press("t")
  expect twin.contains("Without the works of 1820") and not twin.contains("═")
  expect twin.contains("Population 91 = 180 arrived - 89 left")
  expect twin.contains("Banks's ropewalk") and twin.contains("Rent £32,")
  expect twin.contains("Auction of 1829, 26 bids")
  expect game.press("t") == hers
}

test "t lifts the pen" {
  var game = Game()
  game.press("rhthth")
  expect [game.ground_at(19, 13), game.ground_at(18, 13), game.ground_at(17, 13)]
    == [:road, :field, :field]
}

test "the years run in both towns, whichever is shown" {
  var game = Game()
  twin = game.press("{two_works}trn")
  expect twin.contains("Without the works of 1820")
  expect twin.contains("Population 89 = 183 arrived - 94 left")
  expect game.press("t").contains("Population 184 = 292 arrived - 108 left")
}

test "but for its banner, the twin looks just like a game that never had those works" {
  var game = Game(), other = Game()
  game.press("{two_works}t")
  other.press("rHHHLLLddd")
  for cell in [
    position(20, 14),
    position(15, 12),
    position(10, 13),
    position(22, 13),
    position(25, 12),
  ] {
    game.go_to(cell)
    other.go_to(cell)
    for key in "23451iin".chars {
      (twin, plain) = (game.press("{key}"), other.press("{key}"))
      expect twin.lines()[..29] == plain.lines()[..29]
      expect twin.lines()[29].contains("Without the works of 1820")
    }
  }
}

test "the twin without the first works is the town of the later ones alone" {
  var game = Game(), other = Game()
  game.press("{two_works}[")
  game.wait(end_of_run)
  other.press("ddbLLLd")
  expect game.twin_town() == other.town()
}

test "the twin has its own news, even if she has taken up every way" {
  var game = Game()
  expect game.press("rhnx{escape}").contains("Press r")
  expect game.press("t").contains("This year: ")
}

test "in the twin, a later stroke follows the rules for the twin's ground and turns its tenant out" {
  var game = Game()
  expect game.press("rHHHdLLxddtk").contains("Vance household")
  expect game.press("tfj\rn[").contains("Population 61 ")
  twin = game.press("t")
  expect twin.contains(" 1831 ") and twin.contains("Without the works of 1810")
  expect twin.contains("Population 89 = 183 arrived - 94 left")
  expect game.go_to(position(15, 13)).contains(" Road") and game.press("t").contains(" Footpath")
  expect game.press("tk").contains(" Footpath")
}

test "in the twin, a pen key only says how to return, and doesn't stop the clock" {
  var game = Game((80, 24))
  game.press("{two_works}t ")
  before = copy game.state.timeline
  expect game.press(each("r", "b", "f", "x")).contains("Press t to return to your town.")
  expect not game.press("hjj").contains("Press t")
  expect game.town() == before.town and game.state.timeline.twin == before.twin
  expect game.state.is_running
}
