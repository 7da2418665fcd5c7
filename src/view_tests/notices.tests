// What a key says in place of the news, and for how long.
import ./game { Game }

test "with no works yet, the keys that compare only say so" {
  var game = Game((80, 24))

  // A pen that lays nothing makes no works.
  before = game.press(each("d", "dr", "drl"))
  after = game.press(each("t", "w", "[", "]"))
  expect after.lines()[22].trim() == "No works to compare yet."
  expect after.lines()[..22] == before.lines()[..22] and game.press("1") == before
}

test "a notice gives way to the news while the years run" {
  var game = Game()
  game.press("rHt r")
  expect game.wait(1s).contains("Press t to return")
  expect game.wait(3s).contains("This year: ")
  expect game.press("r").contains("Press t to return")
  expect game.wait(4s).contains("This year: ")
}

test "a notice that's given again gets its three seconds again" {
  var game = Game()
  game.press("rHt r")
  game.wait(2900ms)
  game.press("b")
  expect game.wait(2s).contains("Press t to return")
}
