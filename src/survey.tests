import ./sketch { at, survey_of }

test "a household takes the job that's nearest by road, and not the one just over the river" {
  found = survey_of(["L###H~W", "...#.~#", "...##=#"])
  expect found.commutes[at(4, 0)]
    == Commute { workplace: at(0, 0), minutes: 4, path: [4, 3, 2, 1, 0] }
  expect found.open_jobs() == 7 + 10
}

test "a job goes to the nearer household, and the other goes farther" {
  found = survey_of(["L########", ".....H.HS"])
  expect found.commutes[at(7, 1)]?.workplace == at(8, 1)
  expect found.commutes[at(5, 1)]?.workplace == at(0, 0)
}

test "a household has no job if it's cut off, or if they're all taken" {
  expect survey_of(["L#.#H"]).commutes[at(4, 0)] is none

  found = survey_of(["L#########", ".HHHHHHHHH"])
  expect found.commutes[at(8, 1)] is not none and found.commutes[at(9, 1)] is none
  expect found.open_jobs() == 0
}

test "neighbors are those who are near on foot, and not those over the back fence" {
  found = survey_of(["L########", ".WH.....S", ".W.......", "###"])
  expect found.surroundings[at(2, 1)] == Surroundings { workshops: 1, tenants: 1, rents: 0 }
  expect found.surroundings[at(4, 1)].has_shop and not found.surroundings[at(3, 1)].has_shop
}

test "only those who walk past a plot are its customers" {
  found = survey_of(["L######", "..H.H.."])
  expect found.custom[at(1, 1)] == Custom { passers: 2, pence: 1400 }
  expect found.custom[at(3, 1)] == Custom { passers: 1, pence: 700 }
  expect found.custom[at(5, 1)] == Custom {}
  expect found.traffic[..7] == [2, 2, 2, 1, 1, 0, 0]
}

test "a plot on a corner counts each passer once" {
  expect survey_of(["L##", "..#", "..#", "..H"]).custom[at(1, 1)].passers == 1
}

test "shops share the spending of those who pass them" {
  // The nearer household works in the shop, and both pass it.
  found = survey_of(["L######", "..S.HH."])
  expect found.custom[at(2, 1)].pence == 1400 and found.custom[at(3, 1)].pence == 700
}

test "people walk a footpath to a job, a shop or a neighbor, and carts don't take it" {
  found = survey_of(["L########----", ".........WH.S"])
  expect found.commutes[at(10, 1)]
    == Commute { workplace: at(9, 1), minutes: 5, path: [at(10, 1), 10, 9, at(9, 1)] }
  expect found.surroundings[at(11, 1)].has_shop and found.surroundings[at(8, 1)].workshops == 1
  expect found.walks.minutes(at(9, 1)) == 11 and found.hauls.minutes(at(9, 1)) is none
}
