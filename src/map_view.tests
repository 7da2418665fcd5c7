import ./lenses { Lens }
import ./model
import ./sketch { every_cell }

// A town grows round a ring road and along a street. The street is then cut off, and stands empty,
// and part of the ring becomes a footpath, so that carts have to go the other way round.
fn played() -> App {
  var state = App.new(1)
  state.toggle_pen(:road)
  state.move(:west, 4)
  state.move(:south, 3)
  state.move(:east, 4)
  state.move(:north, 3)
  state.move(:west, 11)
  state.run_years(30)
  state.move(:east, 2)
  state.toggle_pen(:removal)
  state.run_years(1)
  state.point_at(state.timeline.town.land.landing + grid.columns)
  state.toggle_pen(:removal)
  state.toggle_pen(:footpath)
  state.lift_pen()
  state
}

// Returns the tile that's drawn for each cell, on a frame that has room for them all.
fn drawn(state: App) -> List<Tile> {
  var frame = Frame.new((grid.columns * cell_width(state), grid.rows))
  draw(edit frame, state)
  frame.runs().flat_map(row => {
    marks = row.flat_map(run => run.text.char_list().map(mark => (mark, run.style)))
    marks.chunks(cell_width(state))
      .map(cell => Tile { text: cell.map(((mark, _)) => "{mark}").join(""), style: cell[0].1 })
  })
}

fn plain_measure(place: Town, lens: Lens, cell: Cell) -> Int? {
  match lens {
    :rent => place.register.tenancies[cell]?.rent
    :commute => model.walks(place.land, cell).get(try place.survey.commutes[cell]?.workplace)
    :age => place.year - try place.buildings[cell]?.built
    :traffic => if model.is_way(place.land.grounds[cell]) {
      place.survey.commutes.count(daily => daily?.path.has(cell) == true)
    } else {
      none
    }
    :rent_added | :minutes_saved => panic("view_tests/colorings.tests checks those")
  }
}

test "a lens draws each cell's own number, and none where there's nothing to measure" {
  var state = played()
  for lens in [Lens.rent, :commute, :age, :traffic] {
    state.lens = lens
    shown = drawn(state).map(each => each.text.trim().to_int())
    expect shown == every_cell().map(cell => plain_measure(state.timeline.town, lens, cell))
  }
}

test "each building is drawn with its use and its height, or as empty" {
  state = played()
  shown = drawn(state)
  expect shown.any(each => each.text == "░░")
  for plot, building in state.timeline.town.buildings {
    standing = building else continue
    bar = ["▂", "▄", "▆"][standing.stories - 1]
    expect shown[plot].text == match state.timeline.town.register.tenant(plot)?.use() {
      some(:home) => "⌂{bar}"
      some(:shop) => "£{bar}"
      some(:workshop) => "¤{bar}"
      none => "░░"
    }
  }
}

fn App.point_at(edit self, cell: Cell) {
  @move(:west, grid.columns)
  @move(:north, grid.rows)
  @move(:east, grid.column_of(cell))
  @move(:south, grid.row_of(cell))
}

test "the route that's drawn is a household's quickest to work, or a cart's to the landing" {
  var state = played(), detours = 0
  place = copy state.timeline.town
  for plot, tenancy in place.register.tenancies {
    use = tenancy?.tenant().use() else continue
    state.point_at(plot)
    (route, shown) = (route_from(place, plot), drawn(state))
    for cell, each in shown {
      expect (each.style == route_style) == (cell != plot and route.has(cell))
    }

    (goal, times) = match use {
      :home => (place.survey.commutes[plot]?.workplace else continue, model.walks(place.land, plot))
      :workshop => (place.land.landing, model.hauls(place.land, plot))
      :shop => {
        expect route.is_empty()
        continue
      }
    }

    expect route.first() == plot and route.last() == goal
    expect model.time_along(place.land, route) == times[goal]
    if times[goal] > model.walks(place.land, plot)[goal] { detours += 1 }
  }

  // Some cart has to go round, or its route couldn't be told from the walk.
  expect detours > 0
}

test "a road that only a footpath leads to isn't drawn as cut off" {
  var place = Town(1, App.new(1).timeline.town.land)
  far = place.land.landing - 2
  place.lay(far, :road)
  place.lay(far + 1, :footpath)
  expect plain_tile(place, far) == tiles.ground_tile(place.land, far)
}
