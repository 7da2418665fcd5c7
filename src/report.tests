import ./appraisal { Market }
import ./bidding
import ./land { Work }
import ./model
import ./register { Register }
import ./sketch { at, jumbled, land_of, plots_of, profile_of, town_of }
import ./survey { Survey }
import ./tenants { Tenant, Use }
import ./town { Step, next_bidding, next_market, settled }

// The footpath is a short cut to the lower street, and the bridge takes carts the long way round.
const loop_with_short_cut: [Text] = ["......", "L#####", "-~~~~=", "######", "-....."]

// Returns the lines that should give a time, or say why there's none.
fn expected_times(place: Town, cell: Cell, walks: Map<Cell, Int>) -> List<Text> {
  map = place.land
  if map.grounds[cell] is :river | :landing { return [] }
  if place.register.has(cell, :home) {
    if not model.can_walk_to_work(map, place.register, cell) { return ["No job within reach"] }
    work = place.survey.commutes[cell]?.workplace else return ["All jobs within reach are taken"]
    employer = if work == map.landing { "the landing" } else { name_on(place, work) }
    return ["{model.walks(map, cell)[work]} min to {employer}"]
  }

  if place.register.has(cell, :workshop) {
    minutes = model.hauls(map, cell).get(map.landing) else return ["No cart road to the landing"]
    return ["{minutes} min by cart to the landing"]
  }

  minutes = walks.get(cell) else return ["No route from the landing"]
  ["{minutes} min on foot from the landing"]
}

fn name_on(place: Town, plot: Cell) -> Text {
  place.register.tenant(plot)?.name() else panic("it's vacant")
}

fn shown_times(place: Town, cell: Cell) -> List<Text> {
  summary(place, cell)
    .map(line => line.text)
    .filter(text => text.contains(" min ") or text.starts_with("No ") or text.starts_with("All "))
}

data Stroke { column: u8, row: u8, work: Work }

test "every time in a report is that of the right journey, whatever was just laid" (
  seed: u8,
  strokes: [Stroke; 3],
) {
  var place = town_of(loop_with_short_cut, years: 6, seed: seed)
  for stroke in strokes {
    place.lay(at(stroke.column % 7, stroke.row % 6), stroke.work) catch _ {}
    walks = model.walks(place.land, place.land.landing)
    for row in 0..7 {
      for column in 0..8 {
        cell = at(column, row)
        expect shown_times(place, cell) == expected_times(place, cell, walks)
      }
    }
  }
}

fn texts(lines: [Run]) -> List<Text> { lines.map(line => line.text) }

test "a household's report gives its commute, which isn't its walk from the landing" {
  (place, home) = (town_of(loop_with_short_cut, years: 6), at(3, 4))
  expect place.survey.walks.minutes(home) == 7
  expect texts(summary(place, home))[..8] == [
    "Chen household",
    "House, built 1802",
    "Rent £30, leased until 1817",
    "Merchants, 6 people",
    "3 min to Drake's smithy",
    "",
    "Auction of 1802, 11 bids",
    "won   £32  Chen household",
  ]
  expect texts(worth(place, home))
    == ["Worth £30 to them now", " +44  Can afford", "  -3  Walk to work", " -11  Workshops nearby"]
}

test "a workshop's report gives its time by cart, which can't take the short cut" {
  (place, workshop) = (town_of(loop_with_short_cut, years: 6), at(4, 4))
  expect place.survey.walks.minutes(workshop) == 8
  expect texts(summary(place, workshop))[3..5]
    == ["7 of 10 jobs filled", "9 min by cart to the landing"]
  expect texts(worth(place, workshop)) == [
    "Worth £27 to them now",
    " +79  Goods shipped",
    " -27  Carting to landing",
    " -10  Dear ground",
    " -15  Hands are scarce",
  ]
}

test "a report says so when a tenant's route is gone" {
  var place = town_of(loop_with_short_cut, years: 6)
  place.lay(at(5, 2), :removal)
  expect shown_times(place, at(4, 4)) == ["No cart road to the landing"]
  expect texts(worth(place, at(4, 4))) == ["Of no use to them now"]

  place.lay(at(3, 3), :removal)
  expect shown_times(place, at(3, 4)) == ["No job within reach"]
}

test "a shop's report gives its passers and its walk, and a way's gives its traffic" {
  place = town_of(loop_with_short_cut, years: 41)
  walks = model.walks(place.land, place.land.landing)
  paths = place.survey.commutes.filter_map(daily => daily?.path)
  expect place.register.count(:shop) > 0
  for cell, ground in place.land.grounds {
    lines = texts(summary(place, cell))
    expect shown_times(place, cell) == expected_times(place, cell, walks)
    if ground is :road | :bridge | :footpath {
      expect lines.has("Used by {commuters(paths.count(path => path.has(cell)))}")
    } else if place.register.has(cell, :shop) {
      doors = model.beside(cell).filter(next => model.is_way(place.land.grounds[next]))
      expect lines.has(
        "Passed by {commuters(paths.count(path => doors.any(door => path.has(door))))}"
      )
    }
  }
}

fn commuters(count: Int) -> Text { count.with_noun("commuter", "commuters") }

test "a bid's line has its whole amount, and its bidder" {
  bidder = Tenant { id: 0, profile: profile_of(:shop) }
  expect bid_line("lost", Bid { bidder, amount: 8 }) == "lost   £8  Abbot's inn"
  expect bid_line("lost", Bid { bidder, amount: 1234 }) == "lost £1234  Abbot's inn"
}

test "a withdrawn bid's line has both amounts whole, and its bidder" {
  bidder = Tenant { id: 0, profile: profile_of(:shop) }
  expect withdrawal_line(Withdrawal { bid: Bid { bidder, amount: 8 }, paid: 9 })
    == " £8  Abbot's inn, paid £9"
  expect withdrawal_line(Withdrawal { bid: Bid { bidder, amount: 123 }, paid: 1234 })
    == "£123  Abbot's inn, paid £1234"
}

test "a report gives the year that a building changed use or emptied, and an empty one has no bids" {
  var place = town_of(loop_with_short_cut, years: 0), changes = 0, emptied = 0
  for age in 0..45 {
    if age == 40 { place.lay(at(5, 2), :removal) }
    before = copy place
    place.run_year()
    for plot, building in before.buildings {
      was = building else continue
      lines = texts(summary(place, plot))
      if place.register.tenant(plot) is some(tenant) {
        if tenant.use() == was.use { continue }
        expect lines[2] == "A {was.use.name} until {was.empty_since else place.year}"
        changes += 1
      } else if before.register.tenant(plot) is not none {
        expect lines[0] == "Empty since {place.year}" and lines.size == 3
        emptied += 1
      }
    }
  }

  expect changes > 0 and emptied > 0
}

test "a building's former use ends when it emptied, and not when it was taken again" {
  var place = town_of(["", "L##=######"], years: 20)
  place.lay(at(3, 1), :removal)
  for _ in 0..10 { place.run_year() }
  place.lay(at(3, 1), :bridge)
  before = copy place.buildings
  place.run_year()
  var changes = 0
  for plot, building in before {
    was = building else continue
    if was.empty_since != 1821 or place.buildings[plot]?.use == was.use { continue }
    expect summary(place, plot)[2].text == "A {was.use.name} until 1821"
    changes += 1
  }

  expect changes > 0
}

test "a report's former use is the last other one that a tenant had there, and ends when it left" (
  seed: u8,
  spells: [u8; 4],
) {
  var place = Town(seed, land_of(["", "L##=######"]))

  // For each plot and use, this has the year after the last in which such a tenant was there.
  var ends = Map<(Cell, Use), Int>()
  for i, spell in spells {
    for _ in 0..=spell % 20 {
      place.run_year()
      for plot in 0..at(0, 3) {
        if place.buildings[plot] is none { ends.retain((key, _) => key.0 != plot) }
        use = place.register.tenant(plot)?.use() else continue
        ends[(plot, use)] = place.year + 1
        others = Use.all.filter(other => other != use and ends.has((plot, other)))
        former = others.max_by(other => ends[(plot, other)])
        expected = former.map(other => "A {other.name} until {ends[(plot, other)]}")
        expect texts(summary(place, plot)).first_where(text => text.starts_with("A ")) == expected
      }
    }

    place.lay(at(3, 1), if i % 2 == 0 { :removal } else { :bridge })
  }
}

test "a household with no job says whether it has a route to any workplace" (seed: Int) {
  place = settled(jumbled(seed))
  book = place.register
  for home in plots_of(book, [:home]) {
    has_route = model.can_walk_to_work(place.land, book, home)
    has_job = place.survey.commutes[home] is not none
    lines = texts(summary(place, home))
    expect lines.has("No job within reach") == not has_route
    expect lines.has("All jobs within reach are taken") == (has_route and not has_job)
  }
}

// A plain model of one round of bidding, which shares no code with auction.stet or report.stet.
// Returns what each plot that's sold should say of its auction.
fn expected_auctions(market: Market, book: Register, year: Int) -> Map<Cell, List<Text>> {
  offers = bidding.collect_lots(market, book)
    .flat_map(lot => lot.bids.map(bid => (lot.plot, bid)))
    .sorted_by(((_, bid)) => -bid.amount)
  var auctions = Map<Cell, List<Text>>(), paid = Map<Size, Int>()
  for (plot, winner) in offers {
    if auctions.has(plot) or paid.has(winner.bidder.id) { continue }
    var lost = List<Text>(), withdrawn = List<Text>()
    for (wanted, bid) in offers {
      if wanted != plot or bid == winner { continue }
      if paid.get(bid.bidder.id) is some(pounds) {
        withdrawn.push("£{bid.amount} {bid.bidder.name()}, paid £{pounds}")
      } else {
        lost.push("lost £{bid.amount} {bid.bidder.name()}")
      }
    }

    bids = offers.count(((wanted, _)) => wanted == plot)
    title = if bids == 1 {
      "Auction of {year}, unopposed"
    } else {
      "Auction of {year}, {bids} bids"
    }

    if not withdrawn.is_empty() { withdrawn.insert(0, "Withdrawn, having won elsewhere") }
    auctions[plot] = [title, "won £{winner.amount} {winner.bidder.name()}"] + lost + withdrawn
    paid[winner.bidder.id] = winner.amount
  }

  auctions
}

// Returns a plot's report from the auction's heading down, without the padding.
fn reported_auction(place: Town, plot: Cell) -> List<Text>? {
  lines = summary(place, plot).map(line => line.text.words().list().join(" "))
  start = try lines.find_where(line => line.starts_with("Auction of"))
  copy lines[start..]
}

test "whatever is laid, a tenant's report has each bid of its auction once, and never changes it" (
  seed: u8,
  steps: [Step; 12],
) {
  var place = Town(seed, land_of(["...~", "L##=###", ".#.~.-", ".#.~.-"]))
  var expected = Map<Cell, List<Text>>()
  for step in List.filled(9, Step.year) + steps {
    sold = match step {
      :lay(column, row, work) => {
        (cell, before) = (at(column % 7, row % 4), copy place.register)
        place.lay(cell, work) catch _ { continue }
        if before.tenant(cell) is none { continue }
        found = Survey(place.land, before)
        market = bidding.market_of(place.land, before, found, place.trade())
        var book = copy before
        book.vacate(cell)
        expected_auctions(market, book, place.year)
      }
      :year => expected_auctions(next_market(place), next_bidding(place), place.year + 1)
    }

    if step is :year { place.run_year() }
    for plot, lines in sold { expected[plot] = lines }
    for plot in 0..at(0, 5) {
      has_tenant = place.register.tenant(plot) is not none
      expect reported_auction(place, plot) == if has_tenant { some(expected[plot]) } else { none }
    }
  }
}
