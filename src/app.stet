// What the player is looking at and doing. This module knows nothing about the screen or the keys.
import ./grid { Cell, Direction }
import ./land { Land }

pub type App { pub readonly land: Land, pub readonly cursor: Cell }

pub fn App.new(seed: Int) -> App {
  start = Land.new(seed)
  App { land: start, cursor: start.landing }
}

// The cursor stops at the edge of the map.
pub fn App.move(edit self, direction: Direction, steps: Int) {
  for _ in 0..steps { @cursor = grid.neighbor(@cursor, direction) else return }
}
