import ./auction { Bid, Lot }

fn family(people: Size) -> Profile {
  Profile { kind: :household(:artisan, people), surname: 0, luck: 0 }
}

fn sale_to(bidder: Tenant, plot: Cell) -> Sale {
  auction.sell(Lot { plot, bids: [Bid { bidder, amount: 20 }] }) else panic("it has a bid")
}

fn Register.counts(self) -> (Int, Int, Int) { (@population(), @arrivals, @departures) }

test "a newcomer who wins no plot neither arrives nor departs" {
  var book = Register()
  winner = book.invite(family(4))
  _ = book.invite(family(3))
  book.settle(sale_to(winner, 5), 1801)
  book.dismiss_seekers()
  expect book.counts() == (4, 4, 0) and book.tenant(5) == winner
}

test "moving house isn't an arrival, and finding no house is a departure" {
  var book = Register()
  mover = book.invite(family(4))
  book.settle(sale_to(mover, 5), 1801)
  book.vacate(5)
  book.settle(sale_to(mover, 6), 1802)
  book.dismiss_seekers()
  expect book.counts() == (4, 4, 0) and book.tenant(5) is none and book.tenant(6) == mover

  book.vacate(6)
  book.dismiss_seekers()
  expect book.counts() == (0, 4, 4)
}
