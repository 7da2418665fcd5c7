// What follows from the ways and the tenants: who works where, how they get there, and what's near
// each plot. It's worked out afresh after every change.
part survey_proof

import ./grid { Cell, cell_count }
import ./land { Land }
import ./register { Register }
import ./routes { Routes }
import ./tenants { Use }

const landing_jobs = 8

// What one household's custom is worth in a year, to all of the shops on its way to work.
const spending_pence = 700

// How many minutes' walk counts as near. Across the street is 2, and next door is 3.
const shopping_minutes = 6
const neighbor_minutes = 4

pub data Workplace { plot: Cell, routes: Routes, openings: Size }

// `path` runs from the home to the workplace.
pub data Commute { workplace: Cell, minutes: Size, path: List<Cell> }

// What's within a short walk of a plot, apart from the plot itself.
pub data Surroundings {
  has_shop: Bool = false,
  workshops: Size = 0,
  tenants: Size = 0,
  rents: Int = 0,  // the total of the homes' and the shops'
}

// The households that pass a plot's door on their way to work. Each divides its spending evenly
// among the shops that it passes, and `pence` is what a shop on this plot gets, or would get.
pub data Custom { passers: Size = 0, pence: Int = 0 }

pub data Survey {
  walks: Routes,  // from the landing
  hauls: Routes,  // from the landing, by cart
  workplaces: List<Workplace>,
  commutes: [Commute?; cell_count],
  surroundings: [Surroundings; cell_count],
  custom: [Custom; cell_count],
  traffic: [Size; cell_count],  // the commutes that use each way
}

pub fn Survey.new(map: Land, book: Register) -> Survey {
  claim result.walks == Routes(map, :foot, map.landing)
  claim result.hauls == Routes(map, :cart, map.landing)

  // People walk to work, by the quickest route from their own workplace's door.
  claim every place in result.workplaces { place.routes == Routes(map, :foot, place.plot) }
  claim every home: Cell {
    if result.commutes[home] is some(daily) { is_commute(result.workplaces, book, home, daily) }
  }

  // What's nearby is what can be walked to in time.
  claim every cell: Cell {
    is_surveyed(map, book, cell, result.surroundings[cell], cell_count)
  }

  walks = Routes(map, :foot, map.landing)
  var workplaces: List<Workplace> = [
    Workplace { plot: map.landing, routes: walks, openings: landing_jobs },
  ]
  var surroundings = [Surroundings {}; cell_count]
  for plot, tenancy in book.tenancies {
    invariant every place in workplaces { place.routes == Routes(map, :foot, place.plot) }
    invariant every cell: Cell { is_surveyed(map, book, cell, surroundings[cell], plot) }

    held = tenancy else continue
    use = held.tenant().use()
    routes = Routes(map, :foot, plot)
    for cell, edit near in surroundings {
      minutes = routes.minutes(cell) else continue
      if cell != plot { near.add(use, held.rent, minutes) }
    }

    if use.jobs > 0 {
      workplaces.push(Workplace { plot, routes, openings: use.jobs })
    }
  }

  commutes = fill_jobs(edit workplaces, book)
  Survey {
    walks,
    hauls: Routes(map, :cart, map.landing),
    workplaces,
    commutes,
    surroundings,
    custom: count_custom(map, book, commutes),
    traffic: count_traffic(map, commutes),
  }
}

fn Surroundings.add(edit self, use: Use, rent: Int, minutes: Size) {
  if use is :shop and minutes <= shopping_minutes { @has_shop = true }
  if minutes > neighbor_minutes { return }
  if use is :workshop { @workshops += 1 } else { @rents += rent }
  @tenants += 1
}

// The average rent nearby. A workshop adds nothing to it, so ground among workshops is cheap.
pub fn Surroundings.going_rent(self) -> Int {
  if @tenants == 0 { 0 } else { @rents / @tenants }
}

// Matches households with jobs, the shortest commute first. Of two that are as near, the household
// that came to town earlier gets the job.
fn fill_jobs(edit workplaces: [Workplace], book: Register) -> [Commute?; cell_count] {
  claim have_same_routes(workplaces, old workplaces)
  claim every home: Cell {
    if result[home] is some(daily) { is_commute(old workplaces, book, home, daily) }
  }

  var pairs = List<(Size, Size, Cell, Size)>()
  for home in 0..cell_count {
    invariant every pair in pairs { is_pair(workplaces, book, pair) }

    tenant = book.tenant(home) else continue
    if tenant.use() is not :home { continue }
    for at, workplace in workplaces {
      if workplace.routes.minutes(home) is some(minutes) {
        pairs.push((minutes, tenant.id, home, at))
      }
    }
  }

  pairs.sort()
  var commutes: [Commute?; cell_count] = [none; cell_count]
  for (minutes, _, home, at) in pairs {
    // Taking a job changes only the count of openings.
    invariant have_same_routes(workplaces, old workplaces)

    // Each commute has the time of its pair, which came from that workplace's routes.
    invariant every cell: Cell {
      if commutes[cell] is some(daily) { is_commute(old workplaces, book, cell, daily) }
    }

    edit workplace = workplaces[at]
    if commutes[home] is not none or workplace.openings == 0 { continue }
    workplace.openings -= 1
    commutes[home] = Commute {
      workplace: workplace.plot,
      minutes,
      path: workplace.routes.path_back(home),
    }
  }

  commutes
}

fn count_traffic(map: Land, commutes: [Commute?]) -> [Size; cell_count] {
  var traffic: [Size; cell_count] = [0; cell_count]
  for commute in commutes {
    if commute is some(daily) {
      for cell in daily.path {
        if map.grounds[cell].is_way { traffic[cell] += 1 }
      }
    }
  }

  traffic
}

fn count_custom(map: Land, book: Register, commutes: [Commute?]) -> [Custom; cell_count] {
  var custom = [Custom {}; cell_count]
  for commute in commutes {
    daily = commute else continue
    doors = doors_along(map, daily.path)
    shops = doors.count(plot => book.has(plot, :shop))
    for plot in doors {
      custom[plot].passers += 1
      custom[plot].pence += spending_pence / if book.has(plot, :shop) { shops } else { shops + 1 }
    }
  }

  custom
}

// Returns the plots that open onto the ways of a path.
fn doors_along(map: Land, path: [Cell]) -> Set<Cell> {
  var doors = Set<Cell>()
  for cell in path {
    if not map.grounds[cell].is_way { continue }
    for next in grid.neighbors(cell) {
      if map.grounds[next] is :field { _ = doors.add(next) }
    }
  }

  doors
}

pub fn Survey.workplace(self, plot: Cell) -> read Workplace? {
  @workplaces.first_where(workplace => workplace.plot == plot)
}

// Returns whether the landing has a route to a cell.
pub fn Survey.is_joined(self, cell: Cell) -> Bool { @walks.minutes(cell) is not none }

// Counts the jobs that aren't filled, of those that the landing has a route to.
pub fn Survey.open_jobs(self) -> Int {
  @workplaces.sum(place => if @is_joined(place.plot) { place.openings } else { 0 })
}
