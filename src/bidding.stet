// Collects every seeker's bids for the vacant plots.
import ./appraisal { Market, Prospect, farm_rent }
import ./auction { Bid, Lot }
import ./grid { Cell, cell_count }
import ./land { Land }
import ./register { Register, Seeker }
import ./survey { Survey }
import ./tenants { Tenant }

pub fn market_of(map: Land, book: Register, found: Survey, trade: Int) -> Market {
  from map, found

  Market {
    map,
    survey: found,
    trade,
    open_jobs: found.open_jobs(),
    workshops: book.count(:workshop),
  }
}

// Returns a lot for each vacant field.
pub fn collect_lots(market: Market, book: Register) -> List<Lot> {
  claim every lot in result {
    market.map.grounds[lot.plot] == :field and book.tenancies[lot.plot] is none
  }

  claim every plot: Cell {
    if market.map.grounds[plot] == :field and book.tenancies[plot] is none {
      any lot in result { lot.plot == plot }
    }
  }

  var lots = List<Lot>()
  for plot in 0..cell_count {
    if market.map.grounds[plot] is :field and book.tenancies[plot] is none {
      lots.push(Lot { plot, bids: [] })
    }
  }

  var openings = list_openings(market.survey)
  for id, seeker in book.seekers {
    bidder = Tenant { id, profile: seeker.profile }
    work = if bidder.use() is :home { job_for(seeker, market.survey, edit openings) } else { none }
    prospect = market.prospect(seeker.profile, work, seeker.former_plot)
    for edit lot in lots {
      amount = appraisal.total(market.appraise(prospect, lot.plot) else continue)
      if amount >= farm_rent { lot.bids.push(Bid { bidder, amount }) }
    }
  }

  lots
}

// Returns the workplace of each open job. A job that can't be reached from the landing isn't known.
pub fn list_openings(found: Survey) -> List<Cell> {
  found.workplaces
    .filter_map(place => if found.walks.minutes(place.plot) is none {
      none
    } else {
      (place.plot, place.openings)
    })
    .flat_map(((plot, openings)) => List.filled(openings, plot))
}

// A household keeps the job that it has, or else takes one of the openings.
fn job_for(seeker: Seeker, found: Survey, edit openings: List<Cell>) -> Cell? {
  if seeker.former_plot is some(home) and found.commutes[home] is some(commute) {
    return commute.workplace
  }

  openings.pop()
}
