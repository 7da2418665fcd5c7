// Choosing works with [ and ], one press at a time or in a run.
import ./game { Game, end_of_run, two_works, without_hint }

// Works in each year from 1800 to 1804, every one of which changes the town.
const five_works = "rhhnrhhnrhhnrhhnrhhn"

test "[ and ] go through the years that have works, and any stroke chooses the latest" {
  (keys, year) = each(
    ("[", 1800),
    ("[[", 1800),
    ("]", 1820),
    ("[]]", 1820),
    ("[n", 1800),
    ("[r", 1800),  // There's a road here already, so that's no stroke.
    ("[KKr", 1830),
    ("KKr[", 1820),
    ("KKr[[]", 1820),
    ("KKr[[k", 1830),
    ("KKrx[]", 1830),
  )
  var game = Game()
  expect game.press("{two_works}{keys}t").contains("Without the works of {year}")
}

test "[ says which works it chose, in either town" {
  var game = Game((80, 24))
  expect game.press("{two_works}[").contains("The works of 1800 are chosen.")
  game.press("]t[")
  twin = game.wait(end_of_run)
  expect twin.contains("Without the works of 1800") and twin.contains("Population 99 ")
  expect twin.contains("This year: ") and twin.contains("q quit")
}

test "the old twin stays under its own name until a run of [ is over" {
  var game = Game((80, 24))
  (keys, name) = each(("t", "Without the works"), ("6", "Rent added by works"), ("7", "by works"))
  before = game.press("{five_works}{keys}")
  for year in [1803, 1802, 1801] {
    game.press("[")
    screen = game.wait(33ms)
    expect screen.lines()[22].trim() == "Growing the twin for {year}…"
    expect screen.lines()[..22] == before.lines()[..22] and screen.contains("{name} of 1804")
  }

  screen = game.wait(end_of_run)
  expect screen.contains("{name} of 1801") and not screen.contains("Growing")
}

test "neither the years nor Ctrl-C wait for a twin in the middle of a run" {
  var game = Game()
  game.press("{five_works}t+ ")
  for _ in 0..4 {
    game.press("[")
    game.wait(50ms)
  }

  expect game.press("\x03").contains(" 1806 ") and game.state.timeline.twin?.works_year == 1804
}

test "a choice's notice has its three seconds once the twin has grown" {
  var game = Game()
  game.press("{five_works}6 [")
  game.wait(end_of_run)
  expect game.wait(2950ms).contains("The works of 1803 are chosen.")
  expect game.wait(100ms).contains("This year: ")
}

test "however quickly keys follow [ and ], they do what they would after a wait" (
  choices: [(u8, u8); 24],
) {
  keys = "[[[[[[]]]]tt67wiunrxfhl\r\x1b".char_list()
  var quick = Game((80, 24)), slow = Game((80, 24))
  var before = quick.press(five_works)
  slow.press(five_works)
  for (choice, gap) in choices {
    key = keys[choice % keys.size]
    slow.press("{key}")
    (screen, settled) = (quick.press("{key}"), slow.wait(1s))
    expect quick.state.timeline.chosen == slow.state.timeline.twin?.works_year
    if key is '[' | ']' {
      expect without_hint(screen) == without_hint(before)
    } else {
      expect screen == settled
    }

    before = quick.wait(Duration.from_ms(gap / 2))
    expect without_hint(before) == without_hint(screen) or before == settled
  }

  expect quick.wait(1s) == slow.wait(1s) and quick.state.timeline.twin == slow.state.timeline.twin
}
