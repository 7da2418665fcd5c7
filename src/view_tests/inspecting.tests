// What the sidebar and the inspector say of a cell.
import ./game { Game }

test "the sidebar gives the walk from the landing, if there's a route" {
  var game = Game()
  expect game.press("rHrj").contains("6 min on foot from the landing")
  expect game.press("j").contains("No route from the landing")
}

test "the sidebar says what the landing is, and how many of its jobs are filled" {
  var game = Game()
  screen = game.press("rHHdLL")
  for line in ["The landing", "Everyone arrives here by boat", "8 of 8 jobs filled"] {
    expect screen.contains(line)
  }
}

test "a household with a road to the landing and no job says that the jobs are taken" {
  var game = Game()
  screen = game.press("rHHHLLLjjjdddkxxkkHHHh")
  expect screen.contains("Doyle household") and screen.contains("All jobs within reach are taken")
}

test "a household that's cut off from every workplace has no job within reach" {
  var game = Game()
  screen = game.press("rHHnLlllxxhhk")
  expect screen.contains("Yang household") and screen.contains("No job within reach")
}

test "Enter inspects a plot too, while the pen is lifted" {
  var game = Game()
  expect not game.press("rHHnlllllllllj").contains("Worth £")
  expect game.press("\r").contains("Worth £")
}
