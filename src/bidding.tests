import ./sketch { at, land_of, profile_of, register_of, survey_of }

// Returns each plot that has bids, with their amounts.
fn bids_in(lines: [Str], book: Register) -> List<(Cell, List<Int>)> {
  (map, found) = (land_of(lines), survey_of(lines))
  collect_lots(market_of(map, book, found, 0), book)
    .filter(lot => not lot.bids.is_empty())
    .map(lot => (lot.plot, lot.bids.map(bid => bid.amount)))
}

test "every seeker bids for every vacant plot that it can use" {
  lines = ["L#.", "H.."]
  var book = register_of(lines)
  _ = book.invite(profile_of(:home))
  _ = book.invite(profile_of(:workshop))

  // The shop would have too few customers to pay what a field earns.
  _ = book.invite(profile_of(:shop))
  expect bids_in(lines, book) == [(at(2, 0), [40, 45]), (at(1, 1), [40, 45])]
}

test "a household that moves keeps its job, and one with no job doesn't bid" {
  lines = ["L########", ".HHHHHHHH"]
  var book = register_of(lines)
  book.vacate(at(1, 1))
  _ = book.invite(profile_of(:home))
  expect bids_in(lines, book) == [(at(9, 0), [26]), (at(0, 1), [42]), (at(1, 1), [44])]
}
