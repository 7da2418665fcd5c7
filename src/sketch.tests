// Helpers for tests, which draw a small land in the top left corner of the map.
import random
import ./grid { Cell }
import ./appraisal { Market }
import ./auction { Bid, Lot }
import ./bidding
import ./land { Ground, Land }
import ./register { Register }
import ./survey { Survey }
import ./tenants { Kind, Profile, Use }
import ./town { Town }

// Counts from 0, as the rows and the marks of a sketch do.
pub fn at(column: Int, row: Int) -> Cell {
  grid.cell_at(column, row) else panic("it's off the map")
}

pub fn every_cell() -> List<Cell> { List.filled_by(grid.cell_count, cell => Cell(cell)) }

// Returns the plots whose tenants have one of these uses.
pub fn plots_of(book: Register, wanted: [Use]) -> List<Cell> {
  every_cell().filter(plot => wanted.any(use => book.has(plot, use)))
}

// L is the landing, ~ the river, # a road, = a bridge and - a footpath. The rest is fields.
pub fn land_of(lines: [Text]) -> Land {
  var grounds = [Ground.field; grid.cell_count], landing: Cell = 0
  for row, line in lines {
    for column, mark in line.bytes {
      if mark == 'L' { landing = at(column, row) }
      grounds[at(column, row)] = match mark {
        '~' => :river
        '#' => :road
        '=' => :bridge
        '-' => :footpath
        else => :field
      }
    }
  }

  Land.of(grounds, landing)
}

pub fn profile_of(use: Use) -> Profile {
  kind: Kind = match use {
    :home => :household(:laborer, 3)
    :shop => :shop(:inn)
    :workshop => :workshop(:smithy)
  }

  Profile { kind, surname: 0, luck: 0 }
}

// H is a home, S a shop and W a workshop. They arrive in reading order, and each pays £20.
pub fn register_of(lines: [Text]) -> Register {
  var book = Register()
  for row, line in lines {
    for column, mark in line.bytes {
      use: Use = match mark {
        'H' => :home
        'S' => :shop
        'W' => :workshop
        else => continue
      }

      move_in(edit book, use, at(column, row))
    }
  }

  book
}

pub fn move_in(edit book: Register, use: Use, plot: Cell) {
  bid = Bid { bidder: book.invite(profile_of(use)), amount: 20 }
  book.settle(auction.sell(Lot { plot, bids: [bid] }) else panic("unsold"), 1800)
}

pub fn survey_of(lines: [Text]) -> Survey { Survey(land_of(lines), register_of(lines)) }

// A sketch as a round of bidding finds it. As in a real round, `found` doesn't follow `book`.
pub data Scene { map: Land, book: Register, found: Survey }

pub fn Scene.new(lines: [Text]) -> Scene {
  Scene { map: land_of(lines), book: register_of(lines), found: survey_of(lines) }
}

// Trade is at its usual level.
pub fn Scene.market(self) -> Market { bidding.market_of(@map, @book, @found, 0) }

// Returns the town that grows in so many years on a sketch's land, which starts with no tenants.
pub fn town_of(lines: [Text], years: Int, seed: Int = 1) -> Town {
  var place = Town(seed, land_of(lines))
  for _ in 0..years { place.run_year() }
  place
}

// Returns a jumble of ways and tenants, eight cells square, with the landing on a street across it.
pub fn jumbled(seed: Int) -> List<Text> {
  var rng = random.new(seed), lines = List<Text>()
  for row in 0..8 {
    marks = if row == 3 { "###--" } else { "######---=~.HHHHHHHSW" }
    var line = ""
    for column in 0..8 {
      line.push(if (column, row) == (2, 3) { 'L' } else { marks[rng.below(marks.size)] })
    }

    lines.push(line)
  }

  lines
}

pub type Corner = top_left | top_right | bottom_left | bottom_right

// Moves a sketch to a corner of the map. Its lines have to be of one length.
pub fn moved(lines: [Text], corner: Corner) -> List<Text> {
  left = if corner is :top_right | :bottom_right { grid.columns - lines[0].size } else { 0 }
  top = if corner is :bottom_left | :bottom_right { grid.rows - lines.size } else { 0 }
  List.filled(top, copy "") + lines.map(line => ".".repeat(left) + line)
}
