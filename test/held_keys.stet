// Goes through sixty years of works with [ and ], in a valley of streets that's three centuries
// old. Each run of presses has to take about as long as a few single ones.
import ./player { Game }

// It's then 2100, with works in every fifth year.
fn grow_town(edit game: Game) {
  game.cover_valley_in_streets()
  game.press("LLJJ?", "You lay the ways")
  game.type_keys("?")
  for decade in 1..=30 {
    game.press("rrnnnnnxxnnnnn", " {1800 + 10 * decade}  paused")
  }
}

fn time<E>(action: fn() fails E) -> Duration {
  start = Clock.monotonic()
  action()
  Clock.monotonic() - start
}

fn expect_within<E>(limit: Duration, what: Str, action: fn() fails E) {
  taken = time(action)
  Console.print("{what} took {taken}")
  if taken > limit { panic("that's more than {limit}") }
}

fn main() {
  var game = Game()
  grow_town(edit game)

  // A slow machine or build is allowed the time of three single presses.
  one_press = time(() => game.press("[w", "What the works of 2090 did"))
  limit = max(10s, one_press * 3)
  Console.print("one press took {one_press}")

  (back, forward) = ("[".repeat(59), "]".repeat(59))
  expect_within(limit, "going back", () => game.press("w{back}w", "What the works of 1800 did"))
  expect_within(limit, "going forward in the twin", () => {
    game.press("wt6{forward}", "Rent added by works of 2095")
  })

  expect_within(limit, "holding the key", () => {
    game.hold("[", 58)
    game.wait_for("Without the works of 1805")
  })

  // The years at their fastest leave little time between keys.
  game.press("+ ", "▶ fast")
  expect_within(limit, "holding it while the years run", () => {
    game.hold("]", 57)
    game.wait_for("Without the works of 2090")
  })

  expect_within(limit, "Ctrl-C", () => {
    game.type_keys("{back}\x03")
    game.expect_exit(130)
  })
}
