// Plays the built program, PROGRAM, on a terminal of its own: it covers the whole valley in
// streets, runs three centuries, inspects a plot, compares the town with its twins, takes back some
// strokes and quits.
import ./player { Game }

fn play(edit game: Game) {
  game.cover_valley_in_streets()
  for decade in 1..=30 {
    game.press("d", " {1800 + 10 * decade}  paused")

    // One more cell of road makes a twin that's as large as the town.
    if decade == 1 { game.press("lrr]", "The works of 1810 are chosen") }
  }

  game.press("hKKkHHh2", "Rent, £ a year")
  game.press("Hji", "Auction of")
  game.press("it", "Without the works of 1810")
  game.press("[7", "Minutes saved by works of 1800")
  game.press("]w", "What the works of 1810 did")
  take_strokes_back(edit game)
  game.press("wq", "Quit?")
  game.type_keys("y")
}

// She turns out the tenant at 15,14, takes up eleven cells of the street, and takes it all back.
fn take_strokes_back(edit game: Game) {
  game.press("wtr", "is in the way")
  header = copy game.text().lines()[0]
  game.press("\rrkxHH[", "The works of 1810 are chosen")
  game.press("uw", "What the works of 2100 did")
  game.press("w{"u".repeat(11)}", "Took back the stroke at 15,14.")
  game.wait_for(header)
  game.wait_for("Auction of")
  game.press("u", "Nothing to take back this year.")
  game.press("w", "What the works of 1810 did")
}

fn main() {
  var game = Game()
  play(edit game)
  game.expect_exit(0)
}
