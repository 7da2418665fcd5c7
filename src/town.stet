// The town, and the two things that change it: the player's works, and the passing of a year.
part town_proof, town_undo

import random { Rng }
import ./appraisal { Market, Term, farm_rent }
import ./auction { Bid, Sale }
import ./bidding { Bidder }
import ./buildings { Building }
import ./grid { Cell, cell_count }
import ./land { Ground, Land, Work }
import ./register { Register, Tenancy }
import ./survey { Survey }
import ./tenants { Profile }
import ./trade

pub const first_year = 1800

// The chance that a tenant leaves town when its lease ends, for reasons of its own.
const retiring_chance = 0.15

// A shopkeeper comes to look only if the town has this many households for each shop.
const households_per_shop = 8

pub type Town {
  pub readonly seed: Int,
  pub readonly year: Int,
  pub readonly land: Land,
  pub readonly register: Register,
  pub readonly buildings: [Building?; cell_count] = [none; cell_count],
  pub readonly survey: Frozen<Survey>,
}
  // Between years nobody is without a plot, so each household has exactly one home.
  claim @register.seekers.is_empty()
  claim is_on_fields(@land, @register)
  claim every plot: Cell { @buildings[plot] is none or @land.grounds[plot] == :field }

  // What the map draws on a plot is what the register says is there.
  claim every plot: Cell { buildings.suits(@buildings[plot], @register.tenancies[plot]) }

  // Nobody holds a plot for less than it would earn as a field.
  claim every plot: Cell {
    if @register.tenancies[plot] is some(held) { held.rent >= farm_rent }
  }

  // No travel time is left over from a way that has since changed.
  claim identical(@survey.value, Survey(@land, @register))

spec fn is_on_fields(map: Land, book: Register) -> Bool {
  every plot: Cell { book.tenancies[plot] is none or map.grounds[plot] == :field }
}

pub fn Town.new(seed: Int, take map: Land) -> Town {
  book = Register()
  Town { seed, year: first_year, survey: Frozen.of(Survey(map, book)), land: map, register: book }
}

pub fn Town.population(self) -> Int {
  claim result == @register.arrivals - @register.departures

  @register.population()
}

pub fn Town.empty_buildings(self) -> Size {
  @buildings.count(building => building?.empty_since is not none)
}

pub fn Town.trade(self) -> Int { trade.level(@seed, @year - first_year) }

// Returns what a plot is worth to its tenant as things stand, with the reasons.
pub fn Town.reappraise(self, plot: Cell) -> List<Term>? {
  tenant = try @register.tenant(plot)
  bidding.market_of(@land, @register, @survey.value, @trade()).reappraise(tenant.profile, plot)
}

// A tenant who's in the way bids for the vacant plots at once, and leaves town if none will do.
pub fn Town.lay(edit self, cell: Cell, work: Work) {
  claim if fails { identical(self, old self) }
  claim if succeeds { land.is_outcome(work, @land.grounds[cell]) }
  claim every other: Cell {
    other == cell or @land.grounds[other] == (old @land).grounds[other]
  }

  // The vacant plots go by auction if a tenant is turned out. Otherwise nobody is disturbed.
  claim if succeeds and (old @register).tenancies[cell] is not none {
    is_auctioned(
      bidding.market_of(@land, old @register, Survey(@land, old @register), @trade()),
      turned_out(old @register, cell),
      @register,
      @year,
    )
  } else {
    identical(@register, old @register)
  }

  trade_level = @trade()
  @land.lay(cell, work)
  @buildings[cell] = none
  if @register.tenancies[cell] is not none {
    found = Survey(@land, @register)
    market = bidding.market_of(@land, @register, found, trade_level)
    @register = turned_out(@register, cell)
    hold_auctions(edit @register, market, @year)
    update_buildings(edit @buildings, @register, @year)
  }

  @survey = Frozen.of(Survey(@land, @register))
}

fn turned_out(take book: Register, plot: Cell) -> Register {
  claim (old book).tenant(plot) is some(mover) and result.is_moving(mover, plot)
  claim every other: Cell {
    result.tenancies[other] == if other == plot { none } else { (old book).tenancies[other] }
  }

  book.vacate(plot)
  book
}

pub fn Town.run_year(edit self) {
  claim @land == old @land and @year == old @year + 1

  // Plots are valued by the town as it stood, and by the new year's trade.
  spec new_trade = trade.level(old @seed, old @year + 1 - first_year)
  spec prices = bidding.market_of(old @land, old @register, old @survey.value, new_trade)

  // A rent follows the plot's worth, down as well as up, and no lease is cut short but by that.
  claim are_reviewed(
    prices,
    old @register,
    open_bidding(old @register, prices, @seed, @year),
    @year,
  )

  // Every field that's vacant when the bidding opens goes by auction.
  claim is_auctioned(prices, open_bidding(old @register, prices, @seed, @year), @register, @year)

  @year += 1
  market = bidding.market_of(@land, @register, @survey.value, @trade())
  @register = open_bidding(@register, market, @seed, @year)
  hold_auctions(edit @register, market, @year)
  update_buildings(edit @buildings, @register, @year)
  @survey = Frozen.of(Survey(@land, @register))
}

// Returns the register as the year's bidding opens, with the rents reviewed and the newcomers in.
fn open_bidding(take book: Register, market: Market, seed: Int, year: Int) -> Register {
  claim are_reviewed(market, old book, result, year)

  var rng = random.stream(seed, year)
  newcomers = choose_newcomers(book, market, edit rng)
  retire_some(edit book, year, edit rng)
  review_rents(edit book, market, year)
  for profile in newcomers { _ = book.invite(profile) }
  book
}

// A household comes for each open job, and a workshop and up to two shops come to try their luck.
fn choose_newcomers(book: Register, market: Market, edit rng: Rng) -> List<Profile> {
  shops = min(book.count(:home) / households_per_shop - book.count(:shop), 2)
  var newcomers = List<Profile>()
  for _ in 0..market.open_jobs { newcomers.push(tenants.newcomer(:home, edit rng)) }
  for _ in 0..shops { newcomers.push(tenants.newcomer(:shop, edit rng)) }
  newcomers.push(tenants.newcomer(:workshop, edit rng))
  newcomers
}

fn retire_some(edit book: Register, year: Int, edit rng: Rng) {
  // Only a tenant whose lease has run out retires.
  claim every plot: Cell {
    book.tenancies[plot] == (old book).tenancies[plot]
      or (book.tenancies[plot] is none
        and (old book).tenancies[plot] is some(held)
        and year >= held.lease_end())
  }

  for plot in 0..cell_count {
    if book.tenancies[plot] is some(held)
        and year >= held.lease_end()
        and rng.chance(retiring_chance) {
      book.vacate(plot)
    }
  }

  book.dismiss_seekers()
}

// Each tenant pays what the plot is worth to it this year. It gives the plot up if that's less than
// a field would earn, or if the lease has run out.
fn review_rents(edit book: Register, market: Market, year: Int) {
  claim are_reviewed(market, old book, book, year)

  for plot in 0..cell_count {
    invariant every cell: Cell {
      if cell < plot {
        is_reviewed(market, old book, book, cell, year)
      } else {
        book.tenancies[cell] == (old book).tenancies[cell]
      }
    }

    held = book.tenancies[plot] else continue
    worth = market.worth(held.tenant().profile, plot)
    if worth is some(rent) and rent >= farm_rent and year < held.lease_end() {
      book.set_rent(plot, rent)
    } else {
      book.vacate(plot)
    }
  }
}

// Every seeker either wins a plot or leaves.
fn hold_auctions(edit book: Register, market: Market, year: Int) {
  claim book.seekers.is_empty()
  claim if is_on_fields(market.map, old book) { is_on_fields(market.map, book) }

  // Only vacant plots are sold, so nobody loses a plot here.
  claim every plot: Cell {
    (old book).tenancies[plot] is none or book.tenancies[plot] == (old book).tenancies[plot]
  }

  // Each vacant field goes to its highest bidder, and keeps all of the bids for it.
  claim is_auctioned(market, old book, book, year)

  spec bidders = bidding.list_bidders(market, book)
  lots = bidding.collect_lots(market, book)
  sales = auction.sell_all(lots)
  for done, sale in sales {
    invariant every earlier in sales[..done] { is_settled(book, earlier, year) }
    invariant every plot: Cell {
      book.tenancies[plot] == (old book).tenancies[plot]
        or any earlier in sales[..done] { earlier.plot == plot }
    }

    book.settle(sale, year)
  }

  // Each offer is in its plot's lot, and each bid in a lot is honored.
  prove every lot in lots {
    every bidder in bidders {
      if bidder.offer(market, lot.plot) is some(bid) { is_honored(book, lot.plot, bid) }
    }
  } by {
    if bidder.offer(market, lot.plot) is some(bid) {
      prove lot.bids.has(bid)
      settling_honors(book, sales, year, lot.plot, bid)
    }
  }

  // A sale has the bids of its lot, which are the offers.
  prove every sale in sales { has_each_offer(market, bidders, sale) }
  prove every sale in sales { sale.winner.amount >= farm_rent } by {
    prove bidders.filter_map(bidder => bidder.offer(market, sale.plot)).has(sale.winner)
  }

  // The sale that a bid was withdrawn for has been settled too.
  prove every sale in sales { are_withdrawals_true(old book, book, sale) }

  book.dismiss_seekers()
}

fn update_buildings(edit standing: [Building?; cell_count], book: Register, year: Int) {
  claim every plot: Cell {
    standing[plot] is none or (old standing)[plot] is not none or book.tenancies[plot] is not none
  }

  claim every plot: Cell { buildings.suits(standing[plot], book.tenancies[plot]) }

  for plot in 0..cell_count {
    standing[plot] = buildings.update(standing[plot], book.tenancies[plot], year)
  }
}
