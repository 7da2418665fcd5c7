import ./model
import ./sketch { Corner, at, jumbled, land_of, move_in, moved, plots_of, register_of, survey_of }

test "a household takes the job that's nearest by road, and not the one just over the river" {
  found = survey_of(["L###H~W", "...#.~#", "...##=#"])
  expect found.commutes[at(4, 0)]
    == Commute { workplace: at(0, 0), minutes: 4, path: [4, 3, 2, 1, 0] }
  expect found.open_jobs() == 7 + 10
}

test "a job goes to the nearer household, and the other goes farther" {
  found = survey_of(["L########", ".....H.HS"])
  expect found.commutes[at(7, 1)]?.workplace == at(8, 1)
  expect found.commutes[at(5, 1)]?.workplace == at(0, 0)
}

test "of two households as near to a job, the one that came to town earlier gets it" {
  // The shop's is the only job on this side of the gap.
  lines: List<Text> = ["L.###", "...S"]
  (early, late) = each((at(2, 1), at(4, 1)), (at(4, 1), at(2, 1)))
  var book = register_of(lines)
  for plot in [early, late] { move_in(edit book, :home, plot) }
  found = Survey(land_of(lines), book)
  expect found.commutes[early]?.workplace == at(3, 1) and found.commutes[late] is none
}

test "the going rent is of what the neighbors pay now, and a workshop counts as paying nothing" {
  lines: List<Text> = ["L###", ".H.W", "..S"]
  var book = register_of(lines)
  book.set_rent(at(1, 1), 50)
  expect Survey(land_of(lines), book).surroundings[at(2, 1)].going_rent() == 25
}

test "a household has no job if it's cut off, or if they're all taken" {
  expect survey_of(["L#.#H"]).commutes[at(4, 0)] is none

  found = survey_of(["L#########", ".HHHHHHHHH"])
  expect found.commutes[at(8, 1)] is not none and found.commutes[at(9, 1)] is none
  expect found.open_jobs() == 0
}

test "neighbors are those who are near on foot, and not those over the back fence" {
  found = survey_of(["L########", ".WH.....S", ".W.......", "###"])
  expect found.surroundings[at(2, 1)] == Surroundings { workshops: 1, tenants: 1, rents: 0 }
  expect found.surroundings[at(4, 1)].has_shop and not found.surroundings[at(3, 1)].has_shop
}

test "only those who walk past a plot are its customers" {
  found = survey_of(["L######", "..H.H.."])
  expect found.custom[at(1, 1)] == Custom { passers: 2, pence: 1400 }
  expect found.custom[at(3, 1)] == Custom { passers: 1, pence: 700 }
  expect found.custom[at(5, 1)] == Custom {}
  expect found.traffic[..7] == [2, 2, 2, 1, 1, 0, 0]
}

test "a plot on a corner counts each passer once" {
  expect survey_of(["L##", "..#", "..#", "..H"]).custom[at(1, 1)].passers == 1
}

test "shops share the spending of those who pass them" {
  // The nearer household works in the shop, and both pass it.
  found = survey_of(["L######", "..S.HH."])
  expect found.custom[at(2, 1)].pence == 1400 and found.custom[at(3, 1)].pence == 700
}

test "people walk a footpath to a job, a shop or a neighbor, and carts don't take it" {
  found = survey_of(["L########----", ".........WH.S"])
  expect found.commutes[at(10, 1)]
    == Commute { workplace: at(9, 1), minutes: 5, path: [at(10, 1), 10, 9, at(9, 1)] }
  expect found.surroundings[at(11, 1)].has_shop and found.surroundings[at(8, 1)].workshops == 1
  expect found.walks.minutes(at(9, 1)) == 11 and found.hauls.minutes(at(9, 1)) is none
}

fn jumble(seed: Int, corner: Corner) -> (Land, Register) {
  drawn = moved(jumbled(seed), corner)
  (land_of(drawn), register_of(drawn))
}

test "times and surroundings agree with a plain model" (seed: Int, corner: Corner) {
  (map, book) = jumble(seed, corner)
  var expected = [Surroundings {}; cell_count]
  for plot in plots_of(book, Use.all) {
    for cell, minutes in model.walks(map, plot) {
      if cell == plot { continue }
      if minutes <= 6 and book.has(plot, :shop) { expected[cell].has_shop = true }
      if minutes > 4 { continue }
      expected[cell].tenants += 1
      if book.has(plot, :workshop) {
        expected[cell].workshops += 1
      } else {
        expected[cell].rents += 20
      }
    }
  }

  found = Survey(map, book)
  (walks, hauls) = (model.walks(map, map.landing), model.hauls(map, map.landing))
  for cell in 0..cell_count {
    expect found.walks.minutes(cell) == walks.get(cell)
      and found.hauls.minutes(cell) == hauls.get(cell)
    expect found.surroundings[cell] == expected[cell]
  }
}

test "jobs agree with a plain model, which fills the shortest commute first" (
  seed: Int,
  corner: Corner,
) {
  (map, book) = jumble(seed, corner)
  places = [map.landing] + plots_of(book, [:shop, :workshop])
  walks = places.map(place => model.walks(map, place))
  var jobs = places.map(place => if place == map.landing {
    8
  } else if book.has(place, :shop) {
    1
  } else {
    10
  })

  // The homes are in the order that their households came, so `min` settles a tie for the earliest.
  var expected = Map<Cell, (Cell, Int)>()
  homes = plots_of(book, [:home])
  loop {
    var choices = List<(Int, Cell, Size)>()
    for home in homes.filter(home => not expected.has(home)) {
      for i, times in walks {
        if jobs[i] > 0 and times.get(home) is some(minutes) { choices.push((minutes, home, i)) }
      }
    }

    (minutes, home, i) = choices.min() else break
    expected[home] = (places[i], minutes)
    jobs[i] -= 1
  }

  found = Survey(map, book)
  expect found.workplaces.map(place => Int(place.openings)) == jobs
  expect found.open_jobs()
    == List.filled_by(places.size, i => if walks[0].has(places[i]) { jobs[i] } else { 0 }).sum()
  for home, commute in found.commutes {
    expect commute.map(daily => (daily.workplace, Int(daily.minutes))) == expected.get(home)
    daily = commute else continue
    expect daily.path.first() == home and daily.path.last() == daily.workplace
    expect model.time_along(map, daily.path) == daily.minutes
  }
}

test "traffic and customers are counted from the commutes" (seed: Int, corner: Corner) {
  (map, book) = jumble(seed, corner)
  found = Survey(map, book)
  ways =
    found.commutes.filter_map(daily => daily?.path.filter(cell => model.is_way(map.grounds[cell])))
  shops = plots_of(book, [:shop])
  for cell, ground in map.grounds {
    expect found.traffic[cell] == ways.count(way => way.has(cell))
    passers = ways.filter(way => ground is :field and passes(way, cell))
    pence = passers.sum(way => 700 / (1 + shops.count(shop => shop != cell and passes(way, shop))))
    expect found.custom[cell] == Custom { passers: passers.size, pence }
  }
}

fn passes(way: [Cell], plot: Cell) -> Bool { model.beside(plot).any(next => way.has(next)) }
