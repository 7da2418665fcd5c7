// Helpers for the tests that play the game with no terminal. The valley is that of seed 1, with its
// landing at 20,13. Columns and rows are as the header gives them, from 1,1 at the top left.
import extra/term_ui as ui
import extra/tui { Frame }
import ../app { App }
import ../grid { Cell }
import ../land { Ground }
import ../lenses { Reading }
import ../sidebar
import ../sketch { every_cell }
import ../town { Town }
import ../view

pub const escape = "\x1b"

// A run of [ and ] is over after this long with no key.
pub const end_of_run = 100ms

// A road west in 1800, and a bridge and a road east in 1820. It's then 1830.
pub const two_works = "rHHHLLLddbLLLd"

// One cell of road in 1820, which is cut off from the rest.
pub const useless_road = "rHHHddKKrd"

// A short cut by footpath in 1801.
pub const short_cut = "rHHKLnfjjjj"

// Returns the cell that the header calls `column,row`.
pub fn position(column: Int, row: Int) -> Cell {
  grid.cell_at(column - 1, row - 1) else panic("it's off the map")
}

// Playing

pub data Game { state: App, session: ui.Session }

pub fn Game.new(size: (Int, Int) = (120, 30)) -> Game {
  Game { state: App.new(1), session: ui.Session.new(size) }
}

pub fn Game.frame(edit self) -> Frame {
  @session.render((edit provider) => with ui.View = edit provider { view.show(edit @state) })
}

// Returns the text on the screen after these keys are typed.
pub fn Game.press(edit self, keys: Str) -> ignorable Text {
  @session.send_keys(keys, uses_alt: false)
  @frame().text()
}

pub fn Game.wait(edit self, time: Duration) -> ignorable Text {
  @session.advance(time)
  @frame().text()
}

// Lifts the pen, and moves the cursor there with the keys.
pub fn Game.go_to(edit self, cell: Cell) -> ignorable Text {
  east = grid.column_of(cell) - grid.column_of(@state.cursor)
  south = grid.row_of(cell) - grid.row_of(@state.cursor)
  @press(escape)
  @press((if east > 0 { "l" } else { "h" }).repeat(east.abs()))
  @press((if south > 0 { "j" } else { "k" }).repeat(south.abs()))
}

// Looking at the towns

pub fn Game.town(self) -> read Town { @state.timeline.town }

pub fn Game.twin_town(self) -> read Town {
  if @state.timeline.twin is some(twin) { twin.town } else { panic("there are no works") }
}

pub fn Game.ground_at(self, column: Int, row: Int) -> Ground {
  @town().land.grounds[position(column, row)]
}

// Returns the column where the road west from the landing ends.
pub fn Game.road_end(self) -> Int {
  var column = 20
  while @ground_at(column - 1, 13) is :road { column -= 1 }
  column
}

// Returns the twin's ground along the landing's row, from one column to another.
pub fn Game.twin_street(self, first: Int, last: Int) -> List<Ground> {
  copy @twin_town().land.grounds[position(first, 13)..=position(last, 13)]
}

// Returns all that the coloring measures.
pub fn Game.readings(self) -> List<Reading> {
  every_cell().filter_map(cell => @state.measure(cell))
}

// Reading the screen

// Moves to a cell, and returns what the legend gives for it.
pub fn Game.reading_at(edit self, column: Int, row: Int) -> Text? {
  screen = @go_to(position(column, row))
  (try screen.cut_text("here: ").1).lines()[0].trim()
}

// Returns the lines of the sidebar or the inspector, from the top of what's in sight of an auction.
pub fn auction_shown(screen: Str) -> List<Text> {
  lines = screen.lines()
  above_legend = lines[..lines.size - 3]
  for top, line in above_legend {
    start = ["Auction of ", "won  ", "lost "].filter_map(words => line.find_bytes(words)).min()
    left = line[..start else continue].char_count()
    return above_legend[top..]
      .map(row => in_columns(row, left, left + sidebar.width))
      .filter(row => not row.is_empty())
  }

  panic("no auction is shown")
}

fn in_columns(line: Str, left: Int, right: Int) -> Text {
  line.pad_end(right).char_list()[left..right].map(mark => "{mark}").join("").trim()
}

// Returns the heading and the eight rows of the comparison, without their padding.
pub fn table_shown(screen: Str) -> List<Text> {
  lines =
    screen.lines().filter_map(line => (try line.split_text("│").get(1)).words().list().join(" "))
  copy lines[..9]
}

// Returns one of the comparison's three columns of figures.
pub fn column_shown(screen: Str, column: Int) -> Text {
  table_shown(screen)[1..].map(line => copy line.words().list().last_items(3)[column]).join(" ")
}

// The header is left out, since it has an arrow while the years run.
pub fn arrows_shown(screen: Str) -> Text {
  ["◀", "▲", "▼", "▶"]
    .filter(arrow => screen.lines()[1..].any(line => line.contains(arrow)))
    .join("")
}

// The screen has to have 24 rows.
pub fn without_hint(screen: Str) -> List<Text> {
  screen.lines()[..22].map(line => copy line) + [copy screen.lines()[23]]
}
