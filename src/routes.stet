// Travel times. Every distance in the town comes from here, so none is measured as the crow flies.
part routes_proof

import ./grid { Cell, Direction, cell_count }
import ./land { Ground, Land }

// Carts can't use footpaths.
pub type Mode = foot | cart

fn can_enter(ground: Ground, mode: Mode) -> Bool {
  ground is not :river and (mode is :foot or ground.takes_carts)
}

// A journey may start or end at a plot, but every step has a way at one end of it at least, and
// only the journey's first step can leave a plot.
fn can_step(map: Land, mode: Mode, origin: Cell, from: Cell, to: Cell) -> Bool {
  can_enter(map.grounds[to], mode)
    and (map.grounds[from].is_way
      or (from == origin and map.grounds[from] is :field and map.grounds[to].is_way))
}

// The quickest journey to a cell takes `minutes`, and its last step is from `previous`.
data Arrival { minutes: Size, previous: Cell }

// The quickest journeys from one cell to all of the others.
pub type Routes { origin: Cell, arrivals: [Arrival?; cell_count] }

pub fn Routes.new(map: Land, mode: Mode, origin: Cell) -> Routes {
  claim result.origin == origin
  claim is_traceable(map, mode, origin, result.arrivals)
  claim every cell: Cell { has_no_shortcut(map, mode, origin, result.arrivals, cell) }

  var arrivals: [Arrival?; cell_count] = [none; cell_count]
  arrivals[origin] = Arrival { minutes: 0, previous: origin }

  // A cell joins the queue again whenever a quicker journey to it is found. Steps differ so little
  // in time that this is rare, and it's faster than keeping the queue sorted.
  var queue: List<Cell> = [origin], done = 0
  while done < queue.size {
    // Every time so far comes from a journey that can be made.
    invariant is_traceable(map, mode, origin, arrivals)

    // Only a queued cell can still offer a quicker journey, so an empty queue means that none can.
    invariant every cell: Cell {
      queue[done..].has(cell) or has_no_shortcut(map, mode, origin, arrivals, cell)
    }

    from = queue[done]
    done += 1
    so_far = arrivals[from] else panic("a cell is reached before it's queued")
    for tried, direction in Direction.all {
      invariant is_traceable(map, mode, origin, arrivals) and arrivals[from] == some(so_far)
      invariant every cell: Cell {
        cell == from
          or queue[done..].has(cell)
          or has_no_shortcut(map, mode, origin, arrivals, cell)
      }

      invariant every side in Direction.all[..tried] {
        is_no_shortcut(map, mode, origin, arrivals, from, side)
      }

      to = grid.neighbor(from, direction) else continue
      if not can_step(map, mode, origin, from, to) { continue }
      minutes = so_far.minutes + map.grounds[to].minutes
      if arrivals[to] is some(known) and known.minutes <= minutes { continue }
      arrivals[to] = Arrival { minutes, previous: from }
      queue.push(to)
    }
  }

  Routes { origin, arrivals }
}

// Returns none if no route leads there.
pub fn Routes.minutes(self, to: Cell) -> Size? { @arrivals[to]?.minutes }

// Returns the cells of the quickest journey, from `to` back to the origin, or none of them if no
// route leads there.
pub fn Routes.path_back(self, to: Cell) -> List<Cell> {
  var path = List<Cell>(), at = to
  while @arrivals[at] is some(arrival) {
    path.push(at)
    if at == @origin { break }
    at = arrival.previous
  }

  path
}
