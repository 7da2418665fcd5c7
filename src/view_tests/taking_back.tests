// Taking strokes back with `u`. What that does to passes is in passes.tests.
import ./game { Game, position, table_shown, two_works }

test "u takes back one stroke each time, lifts the pen and goes to that cell" {
  var game = Game((80, 24))
  expect game.press("rHHu").contains("Took back the stroke at 10,13.")
  expect game.state.cursor == position(10, 13) and game.ground_at(10, 13) == :field
  expect game.road_end() == 11
  game.press("k")
  expect game.ground_at(10, 12) == :field
  game.press("uuuu")
  expect game.state.cursor == position(14, 13) and game.road_end() == 15
  expect game.press("d").contains("Population 50 = 50 arrived - 0 left")
}

test "u gives back the footpath that a road replaced" {
  var game = Game((80, 24))
  expect game.press("fHrlu").contains("8 min on foot from the landing")
  expect game.ground_at(16, 13) == :footpath and game.ground_at(15, 13) == :road
  expect game.press("u").contains("10 min on foot from the landing")
  expect game.ground_at(15, 13) == :footpath
}

test "u gives back a bridge that was taken up, and then the river under it" {
  var game = Game((80, 24))
  game.press("bLhhxu")
  expect game.ground_at(23, 13) == :bridge
  expect game.go_to(position(25, 13)).contains("5 min on foot from the landing")
  game.press("uuu")
  expect [22, 23, 24, 25].map(column => game.ground_at(column, 13))
    == [:bridge, :river, :field, :field]
}

test "u brings back a tenant who was turned out, and the town grows as if they never were" {
  var game = Game(), other = Game()
  game.press("rHHdlrj\r")
  expect game.ground_at(11, 14) == :road
  expect game.press("u1") == other.press("rHHdlj") and other.press("").contains("Auction of")
  expect game.press("dw") == other.press("dw") and game.town() == other.town()
}

test "a slip that's taken back leaves the town and the comparison as they were" {
  var game = Game((80, 24))
  expect game.press("rHHHdLLxu").contains("Used by 3 commuters") and game.ground_at(15, 13) == :road
  screen = game.press("w")
  expect screen.contains("What the works of 1800 did")
  expect table_shown(screen)[1] == "Population 108 6 +102"
  expect game.press("wdd").contains("Population 91 = 180 arrived - 89 left")
}

test "u chooses this year's works, or if none are left, those that were chosen before them" {
  (keys, year, figures) = each(
    ("uw", 1830, "196 196 0"),
    ("[uw", 1830, "196 196 0"),
    ("uuw", 1800, "196 99 +97"),
    ("uu]]w", 1820, "196 91 +105"),
    ("u[uw", 1800, "196 99 +97"),
    ("u[[uw", 1800, "196 99 +97"),
    ("[luuuw", 1800, "196 99 +97"),
    ("uu]ruw", 1820, "196 91 +105"),  // That's a new first stroke.
  )
  var game = Game((80, 24))
  screen = game.press("{two_works}[KKrl{keys}")
  expect screen.contains("What the works of {year} did")
  expect table_shown(screen)[1] == "Population {figures}"
}

test "once the only stroke is taken back, there are no works to compare" {
  var game = Game((80, 24))
  expect game.press("rhu{each("t", "w")}").contains("No works to compare yet.")
  game.press("7")
  expect game.readings().is_empty()
}

test "u leaves the coloring and the clock alone" {
  var game = Game((80, 24))
  expect game.press("rH7 u").contains("Minutes saved by works of 1800") and game.road_end() == 16
  expect game.wait(600ms).contains(" 1801  ▶ normal")
}

test "u doesn't reach an earlier year" {
  var game = Game((80, 24))
  expect game.press(each("rHnu", "rHnrhuu")).contains("Nothing to take back this year.")
  expect game.road_end() == 15
}

test "with nothing to take back, u leaves the pen down" {
  var game = Game((80, 24))
  expect game.press("ru").contains("Nothing to take back this year.")
  game.press("h")
  expect game.ground_at(19, 13) == :road
}

test "in the twin, u only says how to return" {
  var game = Game((80, 24))
  expect game.press(each("rHtu", "rHntu")).contains("Press t to return to your town.")
  game.press("t")
  expect game.road_end() == 15
}

test "in a dialog, u does nothing" {
  (opens, closes) = each(("w", "w"), ("i", "i"), ("?", "?"), ("q", "n"))
  var game = Game((80, 24))
  before = game.press("rH{opens}")
  expect game.press("u") == before
  expect game.press(closes).contains("Move to lay a road.") and game.road_end() == 15
}
