// Helpers for tests, which draw a small land in the top left corner of the map.
import ./grid { Cell }
import ./land { Ground, Land }

pub fn at(column: Int, row: Int) -> Cell {
  grid.cell_at(column, row) else panic("it's off the map")
}

// L is the landing, ~ the river, # a road, = a bridge and - a footpath. The rest is fields.
pub fn land_of(lines: [Str]) -> Land {
  var grounds = [Ground.field; grid.cell_count], landing: Cell = 0
  for row, line in lines {
    for column, mark in line.bytes {
      if mark == 'L' { landing = at(column, row) }
      grounds[at(column, row)] = match mark {
        '~' => :river
        '#' => :road
        '=' => :bridge
        '-' => :footpath
        else => :field
      }
    }
  }

  Land.of(grounds, landing)
}
