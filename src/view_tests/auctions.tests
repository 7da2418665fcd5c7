// The auctions, as the sidebar and the inspector show them.
import ../report
import ./game { Game, auction_shown }

fn is_loser(line: Text) -> Bool { line.starts_with("lost ") }

const gale_auction: List<Text> = [
  "Auction of 1801, 9 bids",
  "won   £31  Gale household",
  "Withdrawn, having won elsewhere",
  "£44  Ives's tannery, paid £48",
  "£41  Sato household, paid £53",
  "£40  Evans household, paid £50",
  "£37  Birch household, paid £39",
  "£37  Drake household, paid £41",
  "£35  Cole household, paid £37",
  "£34  Lund household, paid £36",
  "£32  Yang household, paid £32",
]

test "the sidebar shows who won a plot, and who lost it" {
  var game = Game()
  screen = game.press("rHHnlllllllllj")
  held = game.town().register.tenancies[game.state.cursor] else panic("it's vacant")
  expect screen.contains("Auction of 1801") and screen.contains("Rent £{held.rent}")
  expect screen.contains("won   £{held.rent}  {held.tenant().name()}")
  expect held.sale.losers.size > 2
  for bid in held.sale.losers {
    expect screen.contains("lost  £{bid.amount}  {bid.bidder.name()}")
  }
}

test "a plot that nobody else bid for is unopposed" {
  var game = Game()
  lines = auction_shown(game.press("rHHddLxdr\rnk"))
  expect lines.size == 2 and lines[0] == "Auction of 1830, unopposed"
  expect lines[1].ends_with("Keane household")
}

test "a household that works at the tannery doesn't bid for the tannery's plot" {
  var game = Game()
  expect game.press("rHHHdn").contains("Population 110 = 113 arrived - 3 left")
  screen = game.press("nLLLhj")
  expect auction_shown(screen).map(line => copy line.cut_text(", paid").0) == [
    "Auction of 1812, 6 bids",
    "won   £48  Ives's tannery",
    "lost  £44  Khan's dyeworks",
    "lost  £40  Birch household",
    "lost  £40  Frost's pharmacy",
    "lost  £29  Kim household",
    "Withdrawn, having won elsewhere",
    "£45  Adler's drapery",
  ]
  expect screen.contains("Population 104 = 113 arrived - 9 left")
}

test "every losing bid can be reached by scrolling, however small the screen" {
  var game = Game((80, 12))
  expect game.press("rHHnlllllllllj").contains("more: press i")
  held = game.town().register.tenancies[game.state.cursor] else panic("it's vacant")
  var seen = game.press("i")
  expect seen.contains("Worth £")
  for _ in report.summary(game.town(), game.state.cursor) { seen += game.press("\x1b[B") }
  for bid in held.sale.losers {
    expect seen.contains("lost  £{bid.amount}  {bid.bidder.name()}")
  }
}

test "an auction of over forty bids shows each loser once, from the highest to the lowest" {
  var game = Game((80, 24))
  game.press("rHHHrLLLbLLLLrddd")
  tenancies = copy game.town().register.tenancies
  plot = tenancies.find_max_by(held => held?.sale.losers.size else 0) else panic("no plots")
  held = tenancies[plot] else panic("it's vacant")
  losers = held.sale.losers.map(bid => "lost {"£{bid.amount}".pad_start(4)}  {bid.bidder.name()}")
  expect losers.size > 40 and held.sale.losers.map(bid => -bid.amount).is_sorted()

  beside_map = auction_shown(game.go_to(plot)).filter(is_loser)
  expect beside_map == losers[..beside_map.size]
  expect game.press("").contains("and {losers.size - beside_map.size} more: press i")

  // Each press of the arrow brings in one more line.
  var seen = auction_shown(game.press("i")).filter(is_loser)
  for _ in seen.size..losers.size {
    seen.push(
      auction_shown(game.press("\x1b[B")).last_where(is_loser) else panic("no bid is shown")
    )
  }

  expect seen == losers
}

test "the sidebar shows the withdrawn bids, whose figures don't follow the rents" {
  var game = Game()
  expect auction_shown(game.press("rHHnLlj")) == gale_auction
  later = game.press("nnn")
  expect later.contains("Rent £35") and auction_shown(later) == gale_auction
}

test "withdrawn bids come after those that lost" {
  var game = Game()
  lines = auction_shown(game.press("rHHnLLhk"))
  expect lines[..2] == ["Auction of 1801, 9 bids", "won   £50  Evans household"]
  expect lines[2..9].all(is_loser)
  expect lines[9..] == ["Withdrawn, having won elsewhere", "£51  Sato household, paid £53"]
}

test "a bid that lost stays lost when its bidder goes on to win another plot" {
  var game = Game()
  lines = auction_shown(game.press("rHHnLLj"))
  expect lines[..3]
    == ["Auction of 1801, 9 bids", "won   £53  Sato household", "lost  £52  Evans household"]
  expect lines.size == 10 and lines[2..].all(is_loser)
}

test "each withdrawn bid can be read whole in the inspector, at 80 by 24" {
  var game = Game((80, 24))
  screen = game.press("rHHnLlji")
  for line in gale_auction { expect screen.contains(line) }
}

test "the inspector scrolls to the withdrawn bids that a small screen hides" {
  var game = Game((80, 12))
  var seen = game.press("rHHnLlji")
  expect not seen.contains(", paid")
  for _ in report.summary(game.town(), game.state.cursor) { seen += game.press("\x1b[B") }
  for line in gale_auction { expect seen.contains(line) }
}
