// Collects every seeker's bids for the vacant plots.
import ./appraisal { Market, Prospect, farm_rent }
import ./auction { Bid, Lot }
import ./grid { Cell, cell_count }
import ./land { Land }
import ./register { Register, Seeker }
import ./survey { Survey }
import ./tenants { Tenant }

// Jobs and rivals count only if the landing has a route to them.
pub fn market_of(map: Land, book: Register, found: Survey, trade: Int) -> Market {
  from map, found

  Market {
    map,
    survey: found,
    trade,
    open_jobs: found.open_jobs(),
    workshops: found.workplaces.count(
      place => book.has(place.plot, :workshop) and found.is_joined(place.plot)
    ),
  }
}

// `job` is the workplace that a household bids from.
pub data Bidder { tenant: Tenant, job: Cell?, prospect: Prospect }

// Returns every seeker, in the order that they bid in.
pub fn list_bidders(market: Market, book: Register) -> List<Bidder> {
  claim result.size == book.seekers.size
  claim every i, entry in book.seekers.entry_list() {
    stands_for(result[i], entry.key, entry.value)
  }

  claim every i, bidder in result { bids_from_due_job(market, bidder, result[..i]) }

  // No bid counts on a job that winning it would end.
  claim every i, bidder in result {
    if due_job(market.survey, bidder, result[..i]) is some(job) {
      bidder.offer(market, job) is none
    }
  }

  var bidders = List<Bidder>(), openings = list_openings(market.survey)
  spec all_openings = openings
  for id, seeker in book.seekers {
    // Each bidder so far that needed an opening took one from the end, while they lasted.
    invariant openings.size
      == max(all_openings.size - bidders.count(other => needs_opening(market.survey, other)), 0)
    invariant every i, opening in openings { opening == all_openings[i] }

    tenant = Tenant { id, profile: seeker.profile }
    job = if tenant.use() is :home { job_for(seeker, market.survey, edit openings) } else { none }
    prospect = market.prospect(seeker.profile, job, seeker.former_plot)
    bidders.push(Bidder { tenant, job, prospect })
  }

  bidders
}

spec fn stands_for(bidder: Bidder, id: Size, seeker: Seeker) -> Bool {
  bidder.tenant.id == id
    and bidder.tenant.profile == seeker.profile
    and bidder.prospect.profile == seeker.profile
    and bidder.prospect.plot == seeker.former_plot
}

// A household measures each plot from its job, be that the one it has or an opening.
spec fn bids_from_due_job(market: Market, bidder: Bidder, earlier: [Bidder]) -> Bool {
  job = due_job(market.survey, bidder, earlier)
  bidder.job == job
    and bidder.prospect.work
      == market.prospect(bidder.tenant.profile, job, bidder.prospect.plot).work
}

// A household bids from the job that it has. If it needs an opening, it takes the next that no
// `earlier` bidder took, and keeps any old job only if none is left.
spec fn due_job(found: Survey, bidder: Bidder, earlier: [Bidder]) -> Cell? {
  if bidder.tenant.use() is not :home { return none }
  openings = list_openings(found)
  left = openings.size - earlier.count(other => needs_opening(found, other))
  if needs_opening(found, bidder) and left > 0 {
    openings[left - 1]
  } else {
    old_job(found, bidder)
  }
}

// It's a household with no job, or with one that's cut off from the landing.
spec fn needs_opening(found: Survey, bidder: Bidder) -> Bool {
  bidder.tenant.use() is :home
    and not (old_job(found, bidder) is some(workplace)
      and found.walks.minutes(workplace) is not none)
}

spec fn old_job(found: Survey, bidder: Bidder) -> Cell? {
  if bidder.prospect.plot is some(home) { found.commutes[home]?.workplace } else { none }
}

// A bidder offers what a plot is worth to it, unless that's less than a field earns, or winning
// would end the job that it bids from.
pub fn Bidder.offer(self, market: Market, plot: Cell) -> Bid? {
  claim if @job != plot
      and market.appraise(@prospect, plot) is some(terms)
      and appraisal.total(terms) >= farm_rent {
    result is some(bid) and bid.bidder == @tenant and bid.amount == appraisal.total(terms)
  } else {
    result is none
  }

  if @job == plot { return none }
  amount = appraisal.total(try market.appraise(@prospect, plot))
  if amount >= farm_rent { Bid { bidder: @tenant, amount } } else { none }
}

// Returns a lot for each vacant field.
pub fn collect_lots(market: Market, book: Register) -> List<Lot> {
  claim every lot in result {
    market.map.grounds[lot.plot] == :field and book.tenancies[lot.plot] is none
  }

  claim every plot: Cell {
    if market.map.grounds[plot] == :field and book.tenancies[plot] is none {
      any lot in result { lot.plot == plot }
    }
  }

  // A lot has every offer for its plot and no other bid, however many there are.
  claim every lot in result {
    lot.bids == list_bidders(market, book).filter_map(bidder => bidder.offer(market, lot.plot))
  }

  bidders = list_bidders(market, book)
  var lots = List<Lot>()
  for plot in 0..cell_count {
    if market.map.grounds[plot] is :field and book.tenancies[plot] is none {
      lots.push(Lot { plot, bids: bidders.filter_map(bidder => bidder.offer(market, plot)) })
    }
  }

  lots
}

// Returns the workplace of each open job. A job that can't be reached from the landing isn't known.
pub fn list_openings(found: Survey) -> List<Cell> {
  found.workplaces
    .filter_map(place => if found.is_joined(place.plot) {
      (place.plot, place.openings)
    } else {
      none
    })
    .flat_map(((plot, openings)) => List.filled(openings, plot))
}

// A household keeps the job that it has. If it has none, or one that's cut off from the landing, it
// takes one of the openings while they last.
fn job_for(seeker: Seeker, found: Survey, edit openings: List<Cell>) -> Cell? {
  job = if seeker.former_plot is some(home) { found.commutes[home]?.workplace } else { none }
  if job is some(workplace) and found.is_joined(workplace) { return job }
  openings.pop() else job
}
