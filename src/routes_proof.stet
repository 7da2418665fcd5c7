// What a journey is, and the proof that `Routes` gives the time of the quickest one.
part of routes

spec fn are_side_by_side(a: Cell, b: Cell) -> Bool {
  (a % grid.columns - b % grid.columns).abs() + (a / grid.columns - b / grid.columns).abs() == 1
}

spec fn is_passable(ground: Ground) -> Bool { ground is :road | :bridge | :footpath | :landing }

// This is the rule in the player's terms, and shares nothing with `can_step`.
spec fn is_journey(map: Land, mode: Mode, cells: [Cell]) -> Bool {
  cells.size >= 1 and every i in 1..cells.size {
    is_leg(map, mode, cells[i - 1], cells[i]) and (i == 1 or is_passable(map.grounds[cells[i - 1]]))
  }
}

spec fn is_leg(map: Land, mode: Mode, from: Cell, to: Cell) -> Bool {
  are_side_by_side(from, to)
    and map.grounds[from] != :river
    and map.grounds[to] != :river
    and (is_passable(map.grounds[from]) or is_passable(map.grounds[to]))
    and not (mode == :cart and map.grounds[to] == :footpath)
}

spec fn duration(map: Land, cells: [Cell]) -> Int {
  if cells.size <= 1 { return 0 }
  duration(map, cells[..cells.size - 1]) + map.grounds[cells[cells.size - 1]].minutes
}

// No journey is quicker than the time that's given, and none reaches a cell that has no time.
pub proof fn no_journey_is_quicker(map: Land, mode: Mode, cells: [Cell]) {
  require is_journey(map, mode, cells)

  claim if Routes.new(map, mode, cells[0]) returns found {
    found.minutes(cells[cells.size - 1]) is some(minutes) and minutes <= duration(map, cells)
  }

  if Routes.new(map, mode, cells[0]) returns found {
    bounds_journey(map, mode, found.arrivals, cells)
  }
}

// Every time that's given is exactly that of a journey that can be made.
pub proof fn some_journey_takes_that_long(map: Land, mode: Mode, from: Cell, to: Cell) {
  claim if Routes.new(map, mode, from) returns found {
    if found.minutes(to) is some(minutes) {
      leads(map, mode, traced(found.arrivals, to), from, to)
        and duration(map, traced(found.arrivals, to)) == minutes
    }
  }

  if Routes.new(map, mode, from) returns found {
    if found.arrivals[to] is not none {
      traces_journey(map, mode, from, found.arrivals, to)
      bounds_journey(map, mode, found.arrivals, traced(found.arrivals, to))
    }
  }
}

spec fn leads(map: Land, mode: Mode, cells: [Cell], from: Cell, to: Cell) -> Bool {
  is_journey(map, mode, cells) and cells[0] == from and cells[cells.size - 1] == to
}

// Each arrival but the origin's is one allowed step on from an earlier one.
spec fn is_traceable(
  map: Land,
  mode: Mode,
  origin: Cell,
  arrivals: [Arrival?; cell_count],
) -> Bool {
  arrivals[origin] is some(start) and start.minutes == 0 and every cell: Cell {
    if cell != origin and arrivals[cell] is some(arrival) {
      are_side_by_side(arrival.previous, cell)
        and can_step(map, mode, origin, arrival.previous, cell)
        and arrivals[arrival.previous] is some(before)
        and before.minutes + map.grounds[cell].minutes <= arrival.minutes
    }
  }
}

spec fn is_no_shortcut(
  map: Land,
  mode: Mode,
  origin: Cell,
  arrivals: [Arrival?; cell_count],
  from: Cell,
  side: Direction,
) -> Bool {
  if arrivals[from] is some(here)
      and grid.neighbor(from, side) is some(to)
      and can_step(map, mode, origin, from, to) {
    arrivals[to] is some(there) and there.minutes <= here.minutes + map.grounds[to].minutes
  }
}

spec fn has_no_shortcut(
  map: Land,
  mode: Mode,
  origin: Cell,
  arrivals: [Arrival?; cell_count],
  from: Cell,
) -> Bool {
  every side: Direction { is_no_shortcut(map, mode, origin, arrivals, from, side) }
}

// The journey that the arrivals record, from the origin onward.
spec fn traced(arrivals: [Arrival?; cell_count], to: Cell) -> [Cell] {
  decreases arrivals[to]?.minutes else 0

  if arrivals[to] is some(here)
      and arrivals[here.previous] is some(before)
      and before.minutes < here.minutes {
    traced(arrivals, here.previous) + [to]
  } else {
    [to]
  }
}

proof fn traces_journey(
  map: Land,
  mode: Mode,
  origin: Cell,
  arrivals: [Arrival?; cell_count],
  to: Cell,
) {
  require is_traceable(map, mode, origin, arrivals), arrivals[to] is not none
  decreases arrivals[to]?.minutes else 0

  claim leads(map, mode, traced(arrivals, to), origin, to)
  claim arrivals[to] is some(arrival) and duration(map, traced(arrivals, to)) <= arrival.minutes

  if to != origin and arrivals[to] is some(arrival) {
    traces_journey(map, mode, origin, arrivals, arrival.previous)
  }
}

proof fn bounds_journey(map: Land, mode: Mode, arrivals: [Arrival?; cell_count], cells: [Cell]) {
  require is_journey(map, mode, cells), arrivals[cells[0]]?.minutes == some(0)
  require every cell: Cell { has_no_shortcut(map, mode, cells[0], arrivals, cell) }

  claim arrivals[cells[cells.size - 1]] is some(last) and last.minutes <= duration(map, cells)

  if cells.size > 1 { bounds_journey(map, mode, arrivals, cells[..cells.size - 1]) }
}
