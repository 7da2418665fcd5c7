// Quitting, and when the game asks first.
import ./game { Game }

test "q asks first, once there's a town to lose" {
  var game = Game()
  expect game.press("rhq").contains("Quit?")
  expect not game.press("n").contains("Quit?") and not game.session.has_quit()
  game.press("qy")
  expect game.session.has_quit()
}

test "q asks first if a town is still standing after its ways were taken up" {
  var game = Game()
  game.press("rHdddxL")
  expect game.town().population() > 0
  expect game.press("q").contains("Quit?") and not game.session.has_quit()
}

test "q asks about her town, even if the twin is an empty valley" {
  var game = Game()
  expect game.press("rhtq").contains("Quit?")
}

test "q quits at once only if the same seed would give the game back" (choices: [u8; 4]) {
  keys = "hlrbfxnu".char_list()
  var game = Game()
  for choice in choices { game.press("{keys[choice % keys.size]}") }
  (now, start) = (copy game.town(), Game().town())
  is_new = now.land == start.land and now.year == start.year and now.buildings == start.buildings
  game.press("q")
  expect game.session.has_quit() == is_new
}

test "a doubled or held q leaves the game asking" {
  var game = Game((80, 24))
  screen = game.press(each("rHHHddqq", "rHHHdd?qqqq"))
  expect not game.session.has_quit()
  expect screen.contains("Quit?") and screen.contains("│ y quit  n or Esc stay")
  if each(false, true) {
    game.press("y")
    expect game.session.has_quit()
  } else {
    town = game.press("n")
    expect town.contains(" 1820 ") and not town.contains("Quit?") and not game.session.has_quit()
  }
}

// The keys are all those that the screen listens for, so one that's added later is tried too.
test "wherever a key is held, only y in answer to the question loses a town" {
  opening = "rh{each("", "t")}{each("", "i", "w", "?", "q")}"
  var first = Game((80, 24))
  first.press(opening)
  for event in first.session.active_events() {
    var game = Game((80, 24))
    is_asking = game.press(opening).contains("Quit?")
    for _ in 0..3 {
      game.session.send_event(event)
      _ = game.frame()
    }

    expect game.session.has_quit() == (is_asking and event == :key(:char('y'), :plain))
  }
}
