import ./grid { Cell }
import ./sketch { at, town_of }
import ./town { Town, Undo }

const street: [Text] = ["", "L###########"]

// Lays a road on each cell and takes them all back, checking each town on the way. Returns the
// town as it was with all of the roads.
fn pave_and_take_back(take place: Town, cells: [Cell]) -> Town {
  var steps = List<(Undo, Town)>()
  for cell in cells {
    steps.push((place.prepare_undo(cell), place))
    place.lay(cell, :road)
  }

  paved = copy place
  for (undo, before) in reverse steps {
    place.take_back(undo)
    expect place == before
  }

  paved
}

test "taking strokes back brings home the tenants who moved, and those who left town" {
  place = town_of(street, years: 20)
  paved = pave_and_take_back(place, List.filled_by(12, column => at(column, 0)))
  expect paved.register.departures > place.register.departures
  expect paved.register.tenancies.any(held => not place.register.tenancies.has(held))
}

test "taking a stroke back puts up the empty building that it cleared" {
  var place = town_of(street, years: 8)
  place.lay(at(1, 1), :removal)
  place.run_year()
  plot = place.buildings.find_where(shell => shell?.empty_since is not none) else panic("none")
  expect pave_and_take_back(place, [plot]).empty_buildings() == place.empty_buildings() - 1
}
