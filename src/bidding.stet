// Collects every seeker's bids for the vacant plots.
import ./appraisal { Market, Prospect, farm_rent }
import ./auction { Bid, Lot }
import ./grid { Cell, cell_count }
import ./land { Land }
import ./register { Register, Seeker }
import ./survey { Survey }
import ./tenants { Tenant }

// Jobs and rivals count only if the landing has a route to them.
pub fn market_of(map: Land, book: Register, found: Survey, trade: Int) -> Market {
  from map, found

  Market {
    map,
    survey: found,
    trade,
    open_jobs: found.open_jobs(),
    workshops: found.workplaces.count(
      place => book.has(place.plot, :workshop) and found.is_joined(place.plot)
    ),
  }
}

pub data Bidder { tenant: Tenant, prospect: Prospect }

// Returns every seeker, in the order that they bid in.
pub fn list_bidders(market: Market, book: Register) -> List<Bidder> {
  claim result.size == book.seekers.size
  claim every i, entry in book.seekers.entry_list() {
    stands_for(result[i], entry.key, entry.value)
  }

  claim every bidder in result { keeps_job(market, bidder) }

  var bidders = List<Bidder>(), openings = list_openings(market.survey)
  for id, seeker in book.seekers {
    tenant = Tenant { id, profile: seeker.profile }
    work = if tenant.use() is :home { job_for(seeker, market.survey, edit openings) } else { none }
    prospect = market.prospect(seeker.profile, work, seeker.former_plot)
    bidders.push(Bidder { tenant, prospect })
  }

  bidders
}

spec fn stands_for(bidder: Bidder, id: Size, seeker: Seeker) -> Bool {
  bidder.tenant.id == id
    and bidder.tenant.profile == seeker.profile
    and bidder.prospect.profile == seeker.profile
    and bidder.prospect.plot == seeker.former_plot
}

// A household that moves measures each plot from the job that it has, unless that's cut off.
spec fn keeps_job(market: Market, bidder: Bidder) -> Bool {
  if bidder.tenant.use() is :home
      and bidder.prospect.plot is some(home)
      and market.survey.commutes[home] is some(daily)
      and market.survey.is_joined(daily.workplace) {
    bidder.prospect.work == market.prospect(bidder.tenant.profile, daily.workplace, home).work
  }
}

// A bidder offers what a plot is worth to it, unless that's less than a field earns.
pub fn Bidder.offer(self, market: Market, plot: Cell) -> Bid? {
  claim if market.appraise(@prospect, plot) is some(terms) and appraisal.total(terms) >= farm_rent {
    result is some(bid) and bid.bidder == @tenant and bid.amount == appraisal.total(terms)
  } else {
    result is none
  }

  amount = appraisal.total(try market.appraise(@prospect, plot))
  if amount >= farm_rent { Bid { bidder: @tenant, amount } } else { none }
}

// Returns a lot for each vacant field.
pub fn collect_lots(market: Market, book: Register) -> List<Lot> {
  claim every lot in result {
    market.map.grounds[lot.plot] == :field and book.tenancies[lot.plot] is none
  }

  claim every plot: Cell {
    if market.map.grounds[plot] == :field and book.tenancies[plot] is none {
      any lot in result { lot.plot == plot }
    }
  }

  // A lot has every offer for its plot and no other bid, however many there are.
  claim every lot in result {
    lot.bids == list_bidders(market, book).filter_map(bidder => bidder.offer(market, lot.plot))
  }

  bidders = list_bidders(market, book)
  var lots = List<Lot>()
  for plot in 0..cell_count {
    if market.map.grounds[plot] is :field and book.tenancies[plot] is none {
      lots.push(Lot { plot, bids: bidders.filter_map(bidder => bidder.offer(market, plot)) })
    }
  }

  lots
}

// Returns the workplace of each open job. A job that can't be reached from the landing isn't known.
pub fn list_openings(found: Survey) -> List<Cell> {
  found.workplaces
    .filter_map(place => if found.is_joined(place.plot) {
      (place.plot, place.openings)
    } else {
      none
    })
    .flat_map(((plot, openings)) => List.filled(openings, plot))
}

// A household keeps the job that it has. If it has none, or one that's cut off from the landing, it
// takes one of the openings while they last.
fn job_for(seeker: Seeker, found: Survey, edit openings: List<Cell>) -> Cell? {
  job = if seeker.former_plot is some(home) { found.commutes[home]?.workplace } else { none }
  if job is some(workplace) and found.is_joined(workplace) { return job }
  openings.pop() else job
}
