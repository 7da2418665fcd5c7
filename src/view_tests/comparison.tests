// The figures that `w` shows.
import ./game { Game, column_shown, escape, short_cut, table_shown, two_works, useless_road }

test "w sets the two towns' figures side by side, whichever is shown" {
  var game = Game((80, 24))
  screen = game.press("{two_works}{each("", "t", "[]]")}w")
  expect screen.contains("What the works of 1820 did") and screen.contains("partly luck.")
  expect table_shown(screen) == [
    "With Without Difference",
    "Population 196 91 +105",
    "Homes 48 24 +24",
    "Shops 4 3 +1",
    "Workshops 6 5 +1",
    "Empty buildings 0 0 0",
    "Mean commute 10.4 9.5 +0.9",
    "Mean rent 35.8 38.1 -2.3",
    "Total rent 2078 1219 +859",
  ]
  expect not game.press(each("w", escape)).contains("What the works")
}

test "w compares with the works that are chosen" {
  var game = Game((80, 24))
  screen = game.press("{two_works}{each("[", "[[")}w")
  expect screen.contains("What the works of 1800 did")
  expect column_shown(screen, 1) == "99 26 0 2 0 6.3 34.5 965"
}

test "a useless road makes no difference to any figure" {
  var game = Game((80, 24))
  expect column_shown(game.press("{useless_road}w"), 2) == "0 0 0 0 0 0.0 0.0 0"
}

test "this year's works haven't changed the population yet" {
  var game = Game((80, 24))
  expect table_shown(game.press("{short_cut}w"))[1] == "Population 36 36 0"
}

test "before anyone has come, the means are none and the rest is 0" {
  var game = Game((80, 24))
  screen = game.press("rHHw")
  expect screen.contains("What the works of 1800 did")
  for column in 0..3 {
    expect column_shown(screen, column) == "0 0 0 0 0 none none 0"
  }
}
