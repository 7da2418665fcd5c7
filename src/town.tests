// The helpers that are `pub` need the town's private parts, and other modules' tests use them too.
import ./sketch { Corner, at, jumbled, land_of, moved, plots_of, register_of, town_of }
import ./tenants { Tenant }

const street: [Text] = ["", "L###########"]

// Returns a town that starts with the tenants of a sketch.
pub fn settled(lines: [Text]) -> Town {
  (map, book) = (land_of(lines), register_of(lines))
  var place = Town(1, map)
  place.survey = Frozen.of(Survey(map, book))
  update_buildings(edit place.buildings, book, first_year)
  place.register = book
  place
}

// Returns the market that next year's plots will be valued in.
pub fn next_market(place: Town) -> Market {
  next_trade = trade.level(place.seed, place.year + 1 - first_year)
  bidding.market_of(place.land, place.register, place.survey.value, next_trade)
}

// Returns the register as next year's bidding will open.
pub fn next_bidding(place: Town) -> Register {
  open_bidding(place.register, next_market(place), place.seed, place.year + 1)
}

// Returns who will bid next year, in the order that they'll bid in.
fn next_seekers(place: Town) -> Map<Size, register.Seeker> { next_bidding(place).seekers }

pub type Step = lay(column: u8, row: u8, work: Work) | year

fn commute(place: Town, home: Cell) -> Int {
  place.survey.commutes[home]?.minutes else panic("no job")
}

fn rent(place: Town, plot: Cell) -> Int {
  place.register.tenancies[plot]?.rent else panic("vacant")
}

test "newcomers settle along a street, and nowhere else" {
  place = town_of(street, years: 5)
  expect place.register.count(:home) >= 8 and place.register.count(:workshop) >= 1
  for plot, tenancy in place.register.tenancies {
    expect tenancy is none or (grid.row_of(plot) <= 2 and grid.column_of(plot) <= 12)
  }
}

test "the far bank stays empty until there's a bridge" {
  var place = town_of([".~", "L~######", ".~"], years: 5)
  far_bank = [at(2, 0), at(3, 0), at(2, 2), at(3, 2)]
  expect far_bank.all(plot => place.register.tenant(plot) is none)

  place.lay(at(1, 1), :bridge)
  for _ in 0..3 { place.run_year() }
  expect far_bank.all(plot => place.register.tenant(plot) is not none)
}

test "a household that a road turns out moves to a vacant plot" {
  var place = town_of(street, years: 1)
  home =
    place.register.tenancies.find_where(held => held?.tenant().use() == :home) else panic("none")
  (family, before) = (place.register.tenant(home), place.population())
  place.lay(home, :road)
  expect place.register.tenant(home) is none and place.population() == before
  expect place.register.tenancies.count(held => held?.tenant() == family) == 1
}

test "the same seed and the same ways give the same town" {
  expect town_of(street, years: 8).register.tenancies
    == town_of(street, years: 8).register.tenancies
}

test "as leases end, shops take over homes on the way to work" {
  early = town_of(street, years: 5)
  late = town_of(street, years: 30)
  expect plots_of(early.register, [:home]).any(plot => late.register.has(plot, :shop))
}

test "a district empties out when its bridge is taken up" {
  var place = town_of(["", "L=##########"], years: 8)
  before = place.register.departures
  expect place.population() > 40
  place.lay(at(1, 1), :removal)
  place.run_year()
  for plot, tenancy in place.register.tenancies {
    expect tenancy is none or grid.column_of(plot) == 0
  }

  expect place.register.departures > before + 30
  expect place.buildings[at(3, 0)]?.empty_since == 1809

  for _ in 0..15 { place.run_year() }
  expect place.buildings[at(3, 0)] is none
}

test "a household that's cut off along with its workplace moves to be near an open job" {
  // The near bank has a plot for everyone who bids.
  var place = settled(["", "L######=###", "........WH"])
  family = place.register.tenant(at(9, 2))
  place.lay(at(7, 1), :removal)
  if each(false, true) { place.lay(at(9, 2), :road) } else { place.run_year() }
  expect place.register.tenancies.count(held => held?.tenant() == family) == 1
}

// The last two households are equally far from the landing, and the upper one gets its last job.
const one_job_short: [Text] = ["L########H", ".HHHHHHHH."]

test "a household with no job leaves the next year, though its lease still runs" {
  var place = settled(one_job_short)
  family = place.register.tenant(at(8, 1))
  place.run_year()
  expect place.register.tenancies.all(held => held?.tenant() != family)
  expect place.register.departures == 3
}

test "a footpath's extra minute can cost a household that's turned out its job" {
  (work, stays) = each((Work.road, true), (Work.footpath, false))
  var place = settled(one_job_short)
  family = place.register.tenant(at(9, 0))
  place.lay(at(9, 0), work)
  expect place.register.tenancies.any(held => held?.tenant() == family) == stays
}

// The homes are far enough from the bridge that it doesn't bring any workshop next door to them.
test "a new bridge shortens commutes at once, and raises rents the next year" {
  var place = town_of(["", "L########", "~~~~~~~~=", "#########", "#", "#", "#", "#"], years: 7)
  homes = [at(1, 6), at(1, 7), at(0, 8)].filter(plot => place.register.has(plot, :home))
  var control = copy place
  place.lay(at(0, 2), :bridge)
  expect not homes.is_empty()
  for home in homes { expect commute(place, home) < commute(control, home) }

  place.run_year()
  control.run_year()
  for home in homes { expect rent(place, home) > rent(control, home) }
}

test "taking up a short cut lowers rents the next year, by what the longer walk costs" {
  var place = town_of(["", "L########", "~~~~~~~~=", "#########", "#", "#", "#", "#"], years: 7)
  homes = [at(1, 6), at(1, 7), at(0, 8)].filter(plot => place.register.has(plot, :home))
  place.lay(at(0, 2), :bridge)
  place.run_year()
  before = copy place
  place.lay(at(0, 2), :removal)
  farther = homes.map(home => commute(place, home) - commute(before, home))
  place.run_year()
  expect not homes.is_empty()
  for i, home in homes {
    some(:household(standing, _)) =
      place.register.tenant(home)?.profile.kind else panic("it's empty")
    expect farther[i] > 0 and place.register.tenant(home) == before.register.tenant(home)
    expect rent(place, home) == rent(before, home) - standing.per_minute * farther[i]
  }
}

// The population is counted here from each household's comings and goings, and not by the register.
fn households(place: Town) -> Map<Size, Size> {
  var people = Map<Size, Size>()
  for plot, tenancy in place.register.tenancies {
    building = place.buildings[plot]
    expect (tenancy is not none) == (building is some(standing) and standing.empty_since is none)
    tenant = tenancy?.tenant() else continue
    expect place.land.grounds[plot] == :field and not people.has(tenant.id)
    people[tenant.id] = tenant.profile.people()
  }

  people
}

test "whatever is laid, arrivals and departures are the households that came and went" (
  steps: [Step; 12],
) {
  var place = town_of(["...~", "L##=###", ".#.~.-", ".#.~.-"], years: 9)
  for step in steps {
    before = households(place)
    (arrivals, departures) = (place.register.arrivals, place.register.departures)
    match step {
      :lay(column, row, work) => place.lay(at(column % 7, row % 4), work) catch _ {}
      :year => place.run_year()
    }

    after = households(place)
    came = after.filter((id, _) => not before.has(id)).values().sum()
    went = before.filter((id, _) => not after.has(id)).values().sum()
    expect place.register.arrivals == arrivals + came
    expect place.register.departures == departures + went
    expect place.population() == after.values().sum()
  }
}

fn average(values: [Int]) -> Int { values.sum() / values.size }

test "on a long street, workshops gather nearer the landing than homes, and shops where more pass" {
  place = town_of(["", "L##############################"], years: 40, seed: each(0..8))
  homes = plots_of(place.register, [:home])
  shops = plots_of(place.register, [:shop])
  workshops = plots_of(place.register, [:workshop])
  expect average(workshops.map(grid.column_of)) < average(homes.map(grid.column_of))
  expect average(shops.map(plot => place.survey.custom[plot].passers))
    > average(homes.map(plot => place.survey.custom[plot].passers))
}

// Six long streets, with a road across them. Some are footpaths.
fn big_land() -> Land {
  var lines = List<Text>()
  for row in 0..18 {
    (way, middle) = if row == 7 { ("#", "L") } else if row == 16 { ("-", "#") } else { ("#", "#") }
    side = (if row % 3 == 1 { way } else { "." }).repeat(14)
    lines.push("{side}{middle}{side}")
  }

  land_of(lines)
}

// Returns the most households and the most shops that came in any one year.
fn check_newcomers(edit place: Town) -> (Int, Int) {
  var most_homes = 0, most_shops = 0
  for _ in 0..40 {
    seekers = next_seekers(place)
    expect seekers.values().map(seeker => seeker.former_plot is none).is_sorted()

    newcomers = seekers
      .filter((_, seeker) => seeker.former_plot is none)
      .map((id, seeker) => Tenant { id, profile: seeker.profile }.use())
    (homes, shops) = (newcomers.count(use => use is :home), newcomers.count(use => use is :shop))
    room =
      [1, 2].count(more => 8 * (place.register.count(:shop) + more) <= place.register.count(:home))
    expect homes == place.survey.open_jobs() and shops == room
    expect homes == bidding.list_openings(place.survey.value).size
    expect newcomers.count(use => use is :workshop) == 1

    (most_homes, most_shops) = (max(most_homes, homes), max(most_shops, shops))
    place.run_year()
  }

  (most_homes, most_shops)
}

test "the right newcomers come to a large town, and bid after those who are already there" {
  var place = Town(each(1, 2), big_land())
  (_, most_shops) = check_newcomers(edit place)
  expect most_shops == 2 and place.register.count(:workshop) > 12
}

test "a household comes for every open job, even to a town that has no room" {
  var place = Town(1, land_of(["", ".#####L#####"]))
  (most_homes, _) = check_newcomers(edit place)
  expect most_homes > 40
}

test "leases run for 10 to 16 years, and at the end about one tenant in seven leaves" {
  var place = Town(1, big_land()), ended = 0, retired = 0, terms = Set<Int>()
  for _ in 0..60 {
    seekers = next_seekers(place)
    for tenancy in place.register.tenancies {
      held = tenancy else continue
      if held.lease_end() != place.year + 1 { continue }
      _ = terms.add(held.lease_end() - held.since)
      ended += 1
      if not seekers.has(held.tenant().id) { retired += 1 }
    }

    place.run_year()
  }

  expect terms.keys().sorted() == [10, 11, 12, 13, 14, 15, 16]
  expect ended > 300 and 5 * retired < ended < 10 * retired
}

test "another seed brings other newcomers" {
  (one, other) = (Town(1, land_of(street)), Town(2, land_of(street)))
  expect next_seekers(one) != next_seekers(other)
}

// The ways have a field all round them, so the edge of the map takes no plot away.
test "the same ways grow the same town in any corner of the map" {
  lines: List<Text> = [".........", ".L######.", ".-.....#.", ".-.....#.", ".#######.", "........."]
  drawn = moved(lines, each(Corner.top_right, :bottom_left, :bottom_right))
  var here = Town(1, land_of(lines))
  var there = Town(1, land_of(drawn))
  shift = there.land.landing - here.land.landing
  for age in 0..40 {
    if age == 20 {
      expect here.register.tenant(at(3, 2)) is not none
      here.lay(at(3, 2), :road)
      there.lay(at(3, 2) + shift, :road)
    }

    here.run_year()
    there.run_year()
    for plot in 0..cell_count - shift {
      expect there.buildings[plot + shift] == here.buildings[plot]
      expect particulars(there, plot + shift) == particulars(here, plot)
    }
  }
}

fn particulars(place: Town, plot: Cell) -> (Int, Int, Bid, List<Bid>)? {
  held = try place.register.tenancies[plot]
  (held.since, held.rent, held.sale.winner, held.sale.losers)
}
