// The town, and the two things that change it: the player's works, and the passing of a year.
import random { Rng }
import ./appraisal { Market }
import ./auction
import ./bidding
import ./grid { Cell }
import ./land { Land, Work }
import ./register { Register }
import ./survey { Survey }
import ./tenants

pub const first_year = 1800

// A shopkeeper comes to look only if the town has this many households for each shop.
const households_per_shop = 8

pub type Town {
  pub readonly seed: Int,
  pub readonly year: Int,
  pub readonly land: Land,
  pub readonly register: Register,
  pub readonly survey: Frozen<Survey>,
}
  // Between years nobody is without a plot, so each household has exactly one home.
  claim @register.seekers.is_empty()
  claim is_on_fields(@land, @register)

  // No travel time is left over from a way that has since changed.
  claim identical(@survey.value, Survey(@land, @register))

spec fn is_on_fields(map: Land, book: Register) -> Bool {
  every plot: Cell { book.tenancies[plot] is none or map.grounds[plot] == :field }
}

pub fn Town.new(seed: Int, take map: Land) -> Town {
  book = Register()
  Town { seed, year: first_year, survey: Frozen.of(Survey(map, book)), land: map, register: book }
}

pub fn Town.population(self) -> Int {
  claim result == @register.arrivals - @register.departures

  @register.population()
}

// A tenant who's in the way bids for the vacant plots at once, and leaves town if none will do.
pub fn Town.lay(edit self, cell: Cell, work: Work) {
  claim if fails { identical(self, old self) }

  @land.lay(cell, work)
  if @register.tenancies[cell] is not none {
    found = Survey(@land, @register)
    market = bidding.market_of(@land, @register, found, 0)
    @register.vacate(cell)
    hold_auctions(edit @register, market, @year)
  }

  @survey = Frozen.of(Survey(@land, @register))
}

pub fn Town.run_year(edit self) {
  claim @land == old @land and @year == old @year + 1

  @year += 1
  var rng = random.stream(@seed, @year)
  market = bidding.market_of(@land, @register, @survey.value, 0)
  invite_newcomers(edit @register, market, edit rng)
  hold_auctions(edit @register, market, @year)
  @survey = Frozen.of(Survey(@land, @register))
}

// A household comes for each open job, and a few businesses come to try their luck.
fn invite_newcomers(edit book: Register, market: Market, edit rng: Rng) {
  claim book.tenancies == old book.tenancies

  homes = bidding.list_openings(market.survey).size
  shops = min(book.count(:home) / households_per_shop - book.count(:shop), 2)
  workshops = rng.between(1, 2)
  for _ in 0..homes { _ = book.invite(tenants.newcomer(:home, edit rng)) }
  for _ in 0..shops { _ = book.invite(tenants.newcomer(:shop, edit rng)) }
  for _ in 0..workshops { _ = book.invite(tenants.newcomer(:workshop, edit rng)) }
}

// Every seeker either wins a plot or leaves.
fn hold_auctions(edit book: Register, market: Market, year: Int) {
  claim book.seekers.is_empty()
  claim if is_on_fields(market.map, old book) { is_on_fields(market.map, book) }

  for sale in take auction.sell_all(bidding.collect_lots(market, book)) { book.settle(sale, year) }
  book.dismiss_seekers()
}
