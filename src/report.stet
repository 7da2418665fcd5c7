// What there is to say about one cell, as lines of text.
import extra/tui { Run, Style }
import ./appraisal
import ./auction { Bid, Sale, Withdrawal }
import ./buildings { Building }
import ./grid { Cell }
import ./register { Tenancy }
import ./town { Town }

fn plain(text: Str) -> Run { Run { text } }
fn heading(text: Str) -> Run { Run { text, style: Style { bold: true } } }

// Returns the facts, and for a plot that has a tenant, its auction.
pub fn summary(place: Town, cell: Cell) -> List<Run> {
  claim if place.register.tenancies[cell] is some(held) { ends_with_bids(result, held.sale.value) }

  held = place.register.tenancies[cell] else return facts(place, cell)
  facts(place, cell) + [plain("")] + auction_lines(held.sale.value, held.since)
}

// Returns the reasons for a tenant's rent.
pub fn worth(place: Town, plot: Cell) -> List<Run> {
  if place.register.tenant(plot) is none { return [] }
  terms = place.reappraise(plot) else return [heading("Of no use to them now")]
  var lines: List<Run> = [heading("Worth £{appraisal.total(terms)} to them now")]
  for term in terms {
    sign = if term.pounds > 0 { "+" } else { "" }
    lines.push(plain("{"{sign}{term.pounds}".pad_start(4)}  {term.factor.label}"))
  }

  lines
}

fn facts(place: Town, cell: Cell) -> List<Run> {
  if place.register.tenancies[cell] is some(held) { return tenant_facts(place, held, cell) }
  if place.buildings[cell] is some(building) and building.empty_since is some(year) {
    return [heading("Empty since {year}"), plain(describe(building)), from_landing(place, cell)]
  }

  ground = place.land.grounds[cell]
  traffic = plain("Used by {place.survey.traffic[cell].with_noun("commuter", "commuters")}")
  match ground {
    :river => [heading("The river")]
    :landing => [heading("The landing"), plain("Everyone arrives here by boat"), staff(place, cell)]
    :field => [heading("Field"), from_landing(place, cell)]
    :road => [heading("Road"), from_landing(place, cell), traffic]
    :bridge => [heading("Bridge"), from_landing(place, cell), traffic]
    :footpath => [heading("Footpath, closed to carts"), from_landing(place, cell), traffic]
  }
}

fn tenant_facts(place: Town, held: Tenancy, plot: Cell) -> List<Run> {
  tenant = held.tenant()
  building = place.buildings[plot] else panic("a tenant builds as it moves in")
  var lines: List<Run> = [heading(tenant.name()), plain(describe(building))]
  if building.former_use is some(former) {
    lines.push(plain("A {former.use.name} until {former.until}"))
  }

  lines.push(plain("Rent £{held.rent}, leased until {held.lease_end()}"))
  match tenant.profile.kind {
    :household(standing, people) => {
      lines.push(plain("{standing.noun}, {people.with_noun("person", "people")}"))
      lines.push(plain(commute(place, plot)))
    }
    :shop(_) => {
      passers = place.survey.custom[plot].passers
      lines.push(plain("Passed by {passers.with_noun("commuter", "commuters")}"))
      lines.push(from_landing(place, plot))
    }
    :workshop(_) => {
      lines.push(staff(place, plot))
      lines.push(plain(match place.survey.hauls.minutes(plot) {
        some(minutes) => "{minutes} min by cart to the landing"
        none => "No cart road to the landing"
      }))
    }
  }

  lines
}

fn describe(building: Building) -> Text {
  "{buildings.noun(building.use, building.stories)}, built {building.built}"
}

fn from_landing(place: Town, cell: Cell) -> Run {
  minutes = place.survey.walks.minutes(cell) else return plain("No route from the landing")
  plain("{minutes} min on foot from the landing")
}

fn staff(place: Town, plot: Cell) -> Run {
  workplace = place.survey.workplace(plot) else panic("it's a workplace")
  workers = place.survey.commutes.count(daily => daily?.workplace == plot)
  plain("{workers} of {workers + workplace.openings} jobs filled")
}

fn commute(place: Town, home: Cell) -> Text {
  daily = place.survey.commutes[home] else {
    has_route = place.survey.workplaces.any(work => work.routes.minutes(home) is not none)
    return if has_route { "All jobs within reach are taken" } else { "No job within reach" }
  }

  employer = place.register.tenant(daily.workplace)?.name() else "the landing"
  "{daily.minutes} min to {employer}"
}

// Returns a heading, and then the bids: the one that won, those that lost and those withdrawn.
fn auction_lines(sale: Sale, year: Int) -> List<Run> {
  claim ends_with_bids(result, sale) and result.size == 1 + bid_rows(sale)

  bids = 1 + sale.losers.size + sale.withdrawals.size
  count = if bids == 1 { "unopposed" } else { "{bids} bids" }
  winner = Run { text: bid_line("won ", sale.winner), style: Style { color: :green } }
  var lines: List<Run> = [heading("Auction of {year}, {count}"), winner]
  for bid in sale.losers { lines.push(Run { text: bid_line("lost", bid) }) }
  if not sale.withdrawals.is_empty() { lines.push(heading("Withdrawn, having won elsewhere")) }
  for withdrawal in sale.withdrawals { lines.push(Run { text: withdrawal_line(withdrawal) }) }
  lines
}

// Each bid takes a row, and so does the heading of the withdrawn ones, if there are any.
spec fn bid_rows(sale: Sale) -> Int {
  1 + sale.losers.size + if sale.withdrawals.is_empty() { 0 } else { 1 + sale.withdrawals.size }
}

// The last rows have a line for each of the sale's bids, in order.
spec fn ends_with_bids(lines: [Run], sale: Sale) -> Bool {
  (won_at, withdrawn_at) = (lines.size - bid_rows(sale), lines.size - sale.withdrawals.size)
  won_at >= 0
    and lines[won_at].text == bid_line("won ", sale.winner)
    and (every i, bid in sale.losers { lines[won_at + 1 + i].text == bid_line("lost", bid) })
    and every i, withdrawal in sale.withdrawals {
      lines[withdrawn_at + i].text == withdrawal_line(withdrawal)
    }
}

fn bid_line(outcome: Str, bid: Bid) -> Text {
  "{outcome} {"£{bid.amount}".pad_start(4)}  {bid.bidder.name()}"
}

fn withdrawal_line(withdrawal: Withdrawal) -> Text {
  bid = withdrawal.bid
  "{"£{bid.amount}".pad_start(3)}  {bid.bidder.name()}, paid £{withdrawal.paid}"
}
