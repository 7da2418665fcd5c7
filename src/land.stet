// The river, the landing, the fields, and the ways that the player lays over them.
import random
import ./grid { Cell, cell_count }

// People can pass through a way, and stop at any cell that isn't open water. `minutes` is the time
// that it takes to step into a cell, which for a field is the walk to a building's door.
pub table Ground | is_way: Bool | takes_carts: Bool | is_wet: Bool | minutes: Int {
  field          | false        | true              | false        | 1
  river          | false        | false             | true         | 1
  landing        | true         | true              | false        | 1
  road           | true         | true              | false        | 1
  bridge         | true         | true              | true         | 1
  footpath       | true         | false             | false        | 2
}

// What the player can do to a cell.
pub type Work = road | bridge | footpath | removal

pub type Refusal = needs_bridge | needs_river | no_change

// Returns the ground as the work would leave it. A footpath that meets a road leaves it a road.
pub fn after_work(ground: Ground, work: Work) -> Ground {
  // The river is never filled in or dug wider, and the landing is never lost or copied.
  claim if succeeds {
    result.is_wet == ground.is_wet and ground != :landing and result != :landing
  }

  match (work, ground) {
    (:road, :field | :footpath) => :road
    (:footpath, :field) => :footpath
    (:road | :footpath, :river) => fail Refusal.needs_bridge
    (:bridge, :river) => :bridge
    (:bridge, :field) => fail Refusal.needs_river
    (:removal, :road | :footpath) => :field
    (:removal, :bridge) => :river
    else => fail Refusal.no_change
  }
}

pub type Land { pub readonly grounds: [Ground; cell_count], pub readonly landing: Cell }
  claim @grounds[@landing] == :landing

// Makes a river that winds from north to south, with the landing halfway down its west bank.
pub fn Land.new(seed: Int) -> Land {
  var rng = random.new(seed), grounds = [Ground.field; cell_count], landing: Cell = 0
  phase = rng.float() * 6.0
  swing = 2.0 + rng.float() * 2.0
  wavelength = 3.5 + rng.float() * 2.0
  for row in 0..grid.rows {
    bend = swing * (phase + F64(row) / wavelength).sin()
    first = (18.0 + bend).round().to_int_clamped(1, grid.columns - 3)
    for column in first..first + 3 { grounds[row * grid.columns + column] = :river }
    if row == grid.rows / 2 { landing = row * grid.columns + first - 1 }
  }

  Land.of(grounds, landing)
}

pub fn Land.of(take grounds: [Ground; cell_count], landing: Cell) -> Land {
  grounds[landing] = :landing
  Land { grounds, landing }
}

pub fn Land.lay(edit self, cell: Cell, work: Work) {
  claim every other: Cell { other == cell or @grounds[other] == (old @grounds)[other] }
  claim @grounds[cell].is_wet == (old @grounds)[cell].is_wet and @landing == old @landing
  claim if fails { self == old self }
  claim if succeeds { is_outcome(work, @grounds[cell]) }

  @grounds[cell] = after_work(@grounds[cell], work)
}

// Returns whether a pen would only pass over a cell.
pub fn Land.needs_no_change(self, cell: Cell, work: Work) -> Bool {
  _ = after_work(@grounds[cell], work) catch refusal { return refusal is :no_change }
  false
}

// Gives a cell back the ground that it had before `lay`.
pub fn Land.restore(edit self, cell: Cell, ground: Ground) {
  require cell != @landing

  @grounds[cell] = ground
}

pub spec fn differ_just_at(a: Land, b: Land, changed: Cell) -> Bool {
  every cell: Cell { (a.grounds[cell] != b.grounds[cell]) == (cell == changed) }
}

// The player gets what she asked for, and can make nothing but a way.
pub spec fn is_outcome(work: Work, ground: Ground) -> Bool {
  match work {
    :road => ground is :road
    :bridge => ground is :bridge
    :footpath => ground is :footpath
    :removal => ground is :field | :river
  }
}

// Returns whether a cell has that kind of ground on one of its four sides.
pub fn Land.touches(self, cell: Cell, ground: Ground) -> Bool {
  grid.Direction.all.any(
    side => grid.neighbor(cell, side) is some(next) and @grounds[next] == ground
  )
}
