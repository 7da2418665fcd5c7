// Slow, plain travel times for tests to compare with. They're written from README.md, and must
// share no code with routes.stet and no column of the table of grounds.
import ./grid { Cell }
import ./land { Ground, Land }
import ./register { Register }

pub fn is_way(ground: Ground) -> Bool { ground is :road | :bridge | :footpath | :landing }

pub fn minutes_into(ground: Ground) -> Int {
  if ground is :footpath { 2 } else { 1 }
}

pub fn beside(cell: Cell) -> List<Cell> {
  (column, row) = (cell % grid.columns, cell / grid.columns)
  [(column - 1, row), (column + 1, row), (column, row - 1), (column, row + 1)].filter_map(
    ((x, y)) => grid.cell_at(x, y)
  )
}

pub fn walks(map: Land, origin: Cell) -> Map<Cell, Int> { times(map, origin, [:river]) }

pub fn hauls(map: Land, origin: Cell) -> Map<Cell, Int> { times(map, origin, [:river, :footpath]) }

pub fn can_walk_to_work(map: Land, book: Register, home: Cell) -> Bool {
  walks(map, home)
    .any((cell, _) => cell == map.landing or book.has(cell, :shop) or book.has(cell, :workshop))
}

// Tries every step from every cell that's been reached, until none saves any time.
fn times(map: Land, origin: Cell, closed: [Ground]) -> Map<Cell, Int> {
  var best = Map<Cell, Int>()
  best[origin] = 0
  loop {
    before = copy best
    for from, so_far in before {
      for to in beside(from) {
        (here, there) = (map.grounds[from], map.grounds[to])
        if closed.has(there) or not (is_way(here) or (from == origin and is_way(there))) {
          continue
        }

        minutes = so_far + minutes_into(there)
        best[to] = min(best.get(to) else minutes, minutes)
      }
    }

    if best == before { return best }
  }
}

// Returns how long a journey takes that's drawn from its end back to its start, or none if it
// leaves the ways or skips a cell.
pub fn time_along(map: Land, path: [Cell]) -> Int? {
  for i in 1..path.size {
    if not beside(path[i - 1]).has(path[i]) { return none }
    if i < path.size - 1 and not is_way(map.grounds[path[i]]) { return none }
  }

  path[..path.size - 1].sum(cell => minutes_into(map.grounds[cell]))
}
