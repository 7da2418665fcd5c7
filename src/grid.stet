// The squares of the map, and which of them touch.

pub const columns = 40
pub const rows = 24
pub const cell_count = columns * rows

// Cells are numbered row by row, from the top left.
pub type Cell = Int where 0 <= it < cell_count

pub type Direction = north | east | south | west

// Returns none if that's off the map.
pub fn cell_at(column: Int, row: Int) -> Cell? {
  if 0 <= column < columns and 0 <= row < rows { row * columns + column } else { none }
}

pub fn column_of(cell: Cell) -> Int { cell % columns }
pub fn row_of(cell: Cell) -> Int { cell / columns }

// Returns none at the edge of the map.
pub fn neighbor(cell: Cell, direction: Direction) -> Cell? {
  claim if result is some(next) {
    (column_of(next) - column_of(cell)).abs() + (row_of(next) - row_of(cell)).abs() == 1
  }

  match direction {
    :north => if cell >= columns { cell - columns } else { none }
    :east => if column_of(cell) < columns - 1 { cell + 1 } else { none }
    :south => if cell < cell_count - columns { cell + columns } else { none }
    :west => if column_of(cell) > 0 { cell - 1 } else { none }
  }
}

pub fn neighbors(cell: Cell) -> List<Cell> {
  Direction.all.filter_map(direction => neighbor(cell, direction))
}

expect neighbors(41) == [1, 42, 81, 40]
expect neighbors(0) == [1, 40] and neighbors(39) == [79, 38] and neighbors(959) == [919, 958]
expect cell_at(2, 1) == 42 and cell_at(40, 0) is none and cell_at(0, -1) is none
