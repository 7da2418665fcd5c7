// How each cell of the map looks. A tile is two columns wide, which makes it about square.
import extra/tui { Color, Style }
import ./buildings { Building, Stories }
import ./grid { Cell, Direction }
import ./land { Land }
import ./tenants { Use }

pub const tile_width = 2

pub data Tile { text: Text, style: Style }

pub fn tile(text: Str, color: Color, background: Color) -> Tile {
  Tile { text, style: Style { color, background } }
}

// Adds a column at the right. It's blank, unless that would leave a gap in a way.
pub fn Tile.widen(edit self) {
  last = @text.char_list()[tile_width - 1]
  @text.push_char(if last is '━' | '═' | '┄' | '◆' { last } else { ' ' })
}

// A duller green would turn gray on a terminal with 256 colors.
const grass: Color = :rgb(28, 86, 32)
const tuft: Color = :rgb(74, 126, 70)
const water: Color = :rgb(36, 84, 140)
const ripple: Color = :rgb(96, 150, 205)
const gravel: Color = :rgb(232, 218, 180)
const timber: Color = :rgb(120, 78, 40)

// Lines for every way that a cell can be joined to its neighbors. See `junction` for the order.
const road_lines = "•╹╺┗╻┃┏┣╸┛━┻┓┫┳╋"
const bridge_lines = "═║═╚║║╔╠═╝═╩╗╣╦╬"
const footpath_lines = "·╵╶╰╷┆╭├╴╯┄┴╮┤┬┼"

pub fn ground_tile(map: Land, cell: Cell) -> Tile {
  match map.grounds[cell] {
    :field => tile(texture(cell, ["  ", "  ", "  ", ", ", " '", "  ", " ."]), tuft, grass)
    :river => tile(texture(cell, ["~ ", " ~", "~~"]), ripple, water)
    :landing => tile("◆◆", :rgb(255, 255, 255), timber)
    :road => tile(junction(map, cell, road_lines, "━"), gravel, grass)
    :bridge => tile(junction(map, cell, bridge_lines, "═"), gravel, water)
    :footpath => tile(junction(map, cell, footpath_lines, "┄"), gravel, grass)
  }
}

// The mark gives the use, and the bar beside it the height.
pub fn building_tile(building: Building) -> Tile {
  if building.empty_since is not none { return empty_tile() }
  use_tile(building.use, building.stories)
}

pub fn empty_tile() -> Tile { tile("░░", :rgb(150, 150, 150), :rgb(62, 62, 62)) }

pub fn use_tile(use: Use, stories: Stories) -> Tile {
  height = ["▂", "▄", "▆"][stories - 1]
  match use {
    :home => tile("⌂{height}", :rgb(250, 200, 170), :rgb(158, 74, 52))
    :shop => tile("£{height}", :rgb(70, 44, 0), :rgb(240, 190, 60))
    :workshop => tile("¤{height}", :rgb(215, 205, 245), :rgb(92, 72, 140))
  }
}

// Marks a way that the landing has no route to, so that a gap in a road gets noticed.
pub fn cut_off(shown: Tile) -> Tile {
  tile(shown.text, :rgb(255, 110, 100), shown.style.background)
}

// A tile in dull colors, for what a lens doesn't measure.
pub fn faded(text: Str, is_wet: Bool) -> Tile {
  tile(text, :rgb(125, 130, 135), if is_wet { :rgb(10, 34, 84) } else { :rgb(28, 32, 30) })
}

// Scatters the marks, so that open ground doesn't look like a grid.
fn texture(cell: Cell, marks: [Str]) -> Text {
  marks[((u32(cell) *% u32(cell) *% 2_654_435_761) >> 16) % marks.size]
}

fn junction(map: Land, cell: Cell, lines: Str, eastward: Str) -> Text {
  // North adds 1, east 2, south 4 and west 8.
  shape = Direction.all.sum(side => if is_joined(map, cell, side) { 1 << Int(side) } else { 0 })
  "{lines.char_list()[shape]}{if is_joined(map, cell, :east) { eastward } else { " " }}"
}

fn is_joined(map: Land, cell: Cell, side: Direction) -> Bool {
  grid.neighbor(cell, side) is some(next) and map.grounds[next].is_way
}
