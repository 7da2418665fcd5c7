// What it means for a survey's commutes and surroundings to be measured along routes.
part of survey

// A household lives there, and takes as long as its workplace's routes say.
spec fn is_commute(workplaces: [Workplace], book: Register, home: Cell, daily: Commute) -> Bool {
  book.has(home, :home) and any place in workplaces {
    place.plot == daily.workplace and place.routes.minutes(home) == some(daily.minutes)
  }
}

// Only the claims use this.
fn walk(map: Land, from: Cell, to: Cell) -> Size? { Routes(map, :foot, from).minutes(to) }

// `near` counts the shops and workshops within reach, of those on the plots before `end`.
spec fn is_surveyed(map: Land, book: Register, cell: Cell, near: Surroundings, end: Int) -> Bool {
  plots = range_list(0, end)
  near.has_shop
      == (plots.count(plot => is_within(map, book, cell, plot, :shop, shopping_minutes)) > 0)
    and near.workshops
      == plots.count(plot => is_within(map, book, cell, plot, :workshop, neighbor_minutes))
}

spec fn is_within(map: Land, book: Register, cell: Cell, plot: Int, use: Use, limit: Int) -> Bool {
  0 <= plot < cell_count
    and plot != cell
    and book.has(plot, use)
    and walk(map, plot, cell) is some(minutes)
    and minutes <= limit
}

spec fn is_pair(workplaces: [Workplace], book: Register, pair: (Size, Size, Cell, Size)) -> Bool {
  (minutes, _, home, at) = pair
  book.has(home, :home)
    and at < workplaces.size
    and workplaces[at].routes.minutes(home) == some(minutes)
}

spec fn have_same_routes(a: [Workplace], b: [Workplace]) -> Bool {
  a.size == b.size
    and every at in 0..a.size { a[at].plot == b[at].plot and a[at].routes == b[at].routes }
}
