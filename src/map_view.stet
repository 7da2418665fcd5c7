// Draws as much of the map as fits, around the cursor, with an arrow on each side that has more.
import extra/tui { Frame, Style }
import ./app { App }
import ./grid { Cell }
import ./tiles { Tile, tile_width }
import ./town { Town }

const route_style = Style { color: :rgb(0, 40, 40), background: :rgb(90, 225, 215), bold: true }

// This is in reverse video, so that it shows on a terminal with no colors.
const cursor_style = Style { color: :rgb(255, 255, 255), background: :rgb(0, 0, 0), reverse: true }

const arrow_style = Style { color: :rgb(255, 255, 255), background: :rgb(0, 0, 0), bold: true }

// Under a lens, each cell has a column more than its tile, which sets the numbers apart.
pub fn cell_width(state: App) -> Int {
  if state.lens is none { tile_width } else { tile_width + 1 }
}

pub fn draw(edit frame: Frame, state: App) {
  place = state.shown_town()
  width = cell_width(state)
  (columns, rows) = (min(frame.columns / width, grid.columns), min(frame.rows, grid.rows))
  left = first_visible(grid.column_of(state.cursor), columns, grid.columns)
  top = first_visible(grid.row_of(state.cursor), rows, grid.rows)
  route = route_from(place, state.cursor)
  for cell in 0..grid.cell_count {
    var shown = tile_at(state, cell)
    if width > tile_width { shown.widen() }
    if state.lens is none and route.has(cell) { shown.style = route_style }
    if cell == state.cursor { shown.style = cursor_style }
    column = (grid.column_of(cell) - left) * width
    frame.put(column, grid.row_of(cell) - top, shown.text, shown.style)
  }

  cursor = (grid.column_of(state.cursor) - left, grid.row_of(state.cursor) - top)
  for (has_more, arrow, column, row) in [
    (top > 0, "▲", columns / 2, 0),
    (top + rows < grid.rows, "▼", columns / 2, rows - 1),
    (left > 0, "◀", 0, rows / 2),
    (left + columns < grid.columns, " ▶", columns - 1, rows / 2),
  ] {
    if has_more and (column, row) != cursor {
      frame.put(column * width, row, arrow.pad_end(width), arrow_style)
    }
  }
}

// Centers the cursor, but doesn't scroll past either end.
fn first_visible(cursor: Int, visible: Int, total: Int) -> Int {
  (cursor - visible / 2).clamp(0, max(total - visible, 0))
}

expect first_visible(3, 20, 40) == 0 and first_visible(25, 20, 40) == 15
expect first_visible(39, 20, 40) == 20 and first_visible(39, 90, 40) == 0

fn tile_at(state: App, cell: Cell) -> Tile {
  place = state.shown_town()
  lens = state.lens else return plain_tile(place, cell)
  if state.measure(cell) is some(reading) { return lens.tile(reading) }
  ground = place.land.grounds[cell]
  is_bare = ground is :field | :river and place.buildings[cell] is none
  tiles.faded(if is_bare { "  " } else { plain_tile(place, cell).text }, ground.is_wet)
}

fn plain_tile(place: Town, cell: Cell) -> Tile {
  if place.buildings[cell] is some(building) { return tiles.building_tile(building) }
  shown = tiles.ground_tile(place.land, cell)
  is_cut_off = place.land.grounds[cell].is_way and not place.survey.is_joined(cell)
  if is_cut_off { tiles.cut_off(shown) } else { shown }
}

// Returns a household's way to work, or a workshop's to the landing.
fn route_from(place: Town, plot: Cell) -> List<Cell> {
  if place.survey.commutes[plot] is some(commute) { return commute.path }
  if place.register.has(plot, :workshop) { place.survey.hauls.path_back(plot) } else { [] }
}

test "a way is drawn in a warning color until it's joined to the landing" {
  var place = Town(1, App.new(1).timeline.town.land)
  far = place.land.landing - 2
  place.lay(far, :road)
  expect plain_tile(place, far) == tiles.cut_off(tiles.ground_tile(place.land, far))
  place.lay(far + 1, :road)
  expect plain_tile(place, far) == tiles.ground_tile(place.land, far)
}
