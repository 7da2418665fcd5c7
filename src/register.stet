// Who lives and works on each plot, who is looking for one, and how many have come and gone.
import ./auction { Sale }
import ./grid { Cell, cell_count }
import ./tenants { Profile, Tenant, Use }

// The tenant is whoever won the sale. The sale is shared, since its bids never change and the
// interface copies the town at every key.
pub data Tenancy { sale: Frozen<Sale>, since: Int, rent: Int }

pub fn Tenancy.tenant(self) -> Tenant { @sale.winner.bidder }

// The year in which the plot goes back to auction. Leases run for 10 to 16 years, so that a street
// that was built all at once doesn't change hands all at once.
pub fn Tenancy.lease_end(self) -> Int { @since + 10 + @tenant().id % 7 }

// A newcomer hasn't arrived until it has a plot. A seeker who has given one up is still a resident.
pub data Seeker { profile: Profile, former_plot: Cell? }

pub type Register {
  pub readonly tenancies: [Tenancy?; cell_count] = [none; cell_count],
  pub readonly seekers: Map<Size, Seeker> = Map(),
  pub readonly arrivals: Int = 0,
  pub readonly departures: Int = 0,
  next_id: Size = 0,
}
  claim @tenancies.sum(people_in) + @seekers.values().sum(people_moving) == @arrivals - @departures

  // Nobody has two plots, or has one while looking for another.
  claim every a: Cell {
    every b: Cell {
      if @tenancies[a] is some(here) and @tenancies[b] is some(there) {
        a == b or here.tenant().id != there.tenant().id
      }
    }
  }

  claim every plot: Cell {
    if @tenancies[plot] is some(held) {
      held.sale.plot == plot and held.tenant().id < @next_id and not @seekers.has(held.tenant().id)
    }
  }

  claim every id, _ in @seekers { id < @next_id }

fn people_in(tenancy: Tenancy?) -> Size {
  if tenancy is some(held) { held.tenant().profile.people() } else { 0 }
}

fn people_moving(seeker: Seeker) -> Size {
  if seeker.former_plot is none { 0 } else { seeker.profile.people() }
}

pub fn Register.new() -> Register { Register {} }

// Counts the people in every home.
pub fn Register.population(self) -> Int {
  claim if @seekers.is_empty() { result == @arrivals - @departures }

  @tenancies.sum(people_in)
}

pub fn Register.tenant(self, plot: Cell) -> Tenant? { @tenancies[plot]?.tenant() }

pub fn Register.has(self, plot: Cell, use: Use) -> Bool { @tenant(plot)?.use() == use }

pub fn Register.count(self, use: Use) -> Size {
  @tenancies.count(tenancy => tenancy?.tenant().use() == use)
}

// The tenant has given up this plot, and may bid for another.
pub spec fn Register.is_moving(self, tenant: Tenant, plot: Cell) -> Bool {
  @seekers.get(tenant.id) is some(seeker)
    and seeker.profile == tenant.profile
    and seeker.former_plot == some(plot)
}

// Lets a newcomer bid.
pub fn Register.invite(edit self, profile: Profile) -> Tenant {
  claim @tenancies == old @tenancies and @arrivals == old @arrivals
  claim every id, seeker in old @seekers { @seekers.get(id) == some(seeker) }

  id = @next_id
  @next_id += 1
  @seekers[id] = Seeker { profile, former_plot: none }
  Tenant { id, profile }
}

// Makes a plot vacant, and its tenant a seeker.
pub fn Register.vacate(edit self, plot: Cell) {
  claim @tenancies[plot] is none and @departures == old @departures
  claim every other: Cell {
    other == plot or @tenancies[other] == (old @tenancies)[other]
  }

  claim (old self).tenant(plot) is some(mover) and @is_moving(mover, plot)
  claim every id, seeker in old @seekers { @seekers.get(id) == some(seeker) }

  tenant = @tenant(plot) else panic("only a plot with a tenant is vacated")
  @tenancies[plot] = none
  @seekers[tenant.id] = Seeker { profile: tenant.profile, former_plot: plot }
}

// Gives a vacant plot to the seeker who won it, at the rent that they bid.
pub fn Register.settle(edit self, take sale: Sale, year: Int) {
  require @tenancies[sale.plot] is none
  require @seekers.get(sale.winner.bidder.id)?.profile == some(sale.winner.bidder.profile)

  claim @tenancies[sale.plot] is some(held)
    and held.sale.value == sale
    and held.since == year
    and held.rent == sale.winner.amount

  claim every other: Cell {
    other == sale.plot or @tenancies[other] == (old @tenancies)[other]
  }

  (plot, winner) = (sale.plot, sale.winner)
  seeker = @seekers.swap_remove(winner.bidder.id) else panic("the winner is a seeker")
  if seeker.former_plot is none { @arrivals += seeker.profile.people() }
  @tenancies[plot] = Tenancy { sale: Frozen.of(sale), since: year, rent: winner.amount }
}

pub fn Register.set_rent(edit self, plot: Cell, rent: Int) {
  claim (old @tenancies)[plot] is some(was) and @tenancies[plot] == some(Tenancy { ..was, rent })
  claim every other: Cell {
    other == plot or @tenancies[other] == (old @tenancies)[other]
  }

  held = @tenancies[plot] else panic("only a plot with a tenant pays rent")
  @tenancies[plot] = Tenancy { ..held, rent }
}

// Everyone who is still without a plot leaves.
pub fn Register.dismiss_seekers(edit self) {
  claim @seekers.is_empty() and @tenancies == old @tenancies and @arrivals == old @arrivals

  @departures += @seekers.values().sum(people_moving)
  @seekers.clear()
}
