// The first town of README.md, step by step.
import ./game { Game, auction_shown, escape, position, table_shown }

test "the README's first town runs as it says" {
  var game = Game((80, 24))
  expect game.state.cursor == position(20, 13)
  game.press("r{"\x1b[D".repeat(10)}")
  expect game.road_end() == 10

  grown = game.press("dd")
  for words in [
    " 1820 ",
    "Population 62 = 107 arrived - 45 left",
    " 15 homes",
    " 2 shops",
    " 5 workshops",
  ] {
    expect grown.contains(words)
  }

  expect auction_shown(game.press("\x1b[B"))[..3]
    == ["Auction of 1815, 46 bids", "won   £44  Frost household", "lost  £37  Gale household"]
  expect game.press("2").contains("here: 39")
  expect table_shown(game.press("w"))[1] == "Population 62 9 +53"
  game.press("{escape}qy")
  expect game.session.has_quit()
}
