// The rules for what a year does to the rents, and for who holds each plot after the auctions.
part of town

spec fn are_reviewed(market: Market, before: Register, after: Register, year: Int) -> Bool {
  every plot: Cell { is_reviewed(market, before, after, plot, year) }
}

// A tenant whose lease still runs stays on at exactly what the plot is worth to it. If that's less
// than a field earns, it gives the plot up and may bid for another. Any other plot is vacant.
spec fn is_reviewed(
  market: Market,
  before: Register,
  after: Register,
  plot: Cell,
  year: Int,
) -> Bool {
  held = before.tenancies[plot] else return after.tenancies[plot] is none
  if year >= held.lease_end() { return after.tenancies[plot] is none }
  if market.worth(held.tenant().profile, plot) is some(rent) and rent >= farm_rent {
    after.tenancies[plot] is some(kept)
      and kept.sale == held.sale
      and kept.since == held.since
      and kept.rent == rent
  } else {
    after.tenancies[plot] is none and after.is_moving(held.tenant(), plot)
  }
}

// `before` is the register as the bidding opens, and `after` is the one that the auctions leave.
spec fn is_auctioned(market: Market, before: Register, after: Register, year: Int) -> Bool {
  are_fair_auctions(market, bidding.list_bidders(market, before), before, after, year)
}

spec fn are_fair_auctions(
  market: Market,
  bidders: [Bidder],
  before: Register,
  after: Register,
  year: Int,
) -> Bool {
  every plot: Cell {
    if before.tenancies[plot] is not none or market.map.grounds[plot] != :field {
      after.tenancies[plot] == before.tenancies[plot]
    } else {
      (if after.tenancies[plot] is some(held) {
        is_won(market, bidders, held, year) and are_withdrawals_true(before, after, held.sale.value)
      })
        and every bidder in bidders {
          if bidder.offer(market, plot) is some(bid) { is_honored(after, plot, bid) }
        }
    }
  }
}

// The lease is new, the rent is the winning bid, and the sale has the bids that were made.
spec fn is_won(market: Market, bidders: [Bidder], held: Tenancy, year: Int) -> Bool {
  held.since == year
    and held.rent == held.sale.winner.amount
    and held.rent >= farm_rent
    and has_each_offer(market, bidders, held.sale.value)
}

// Each offer for the plot is there once, as won, lost or withdrawn, and no other bid is.
spec fn has_each_offer(market: Market, bidders: [Bidder], sale: Sale) -> Bool {
  is_permutation(sale.bids(), bidders.filter_map(bidder => bidder.offer(market, sale.plot)))
}

// Whoever withdrew a bid now holds another of the plots that were vacant.
spec fn are_withdrawals_true(before: Register, after: Register, sale: Sale) -> Bool {
  every withdrawal in sale.withdrawals {
    any other: Cell {
      before.tenancies[other] is none
        and after.tenancies[other] is some(held)
        and auction.is_won_elsewhere(held.sale.value, sale.plot, withdrawal)
    }
  }
}

// Either the plot went for at least this much and shows this bid as a loser, or the bidder holds
// this plot or another, which it won with a bid at least as high.
spec fn is_honored(book: Register, plot: Cell, bid: Bid) -> Bool {
  (book.tenancies[plot] is some(held) and held.rent >= bid.amount and held.sale.losers.has(bid))
    or any won: Cell {
      book.tenancies[won] is some(held)
        and held.tenant().id == bid.bidder.id
        and held.rent >= bid.amount
    }
}

spec fn is_settled(book: Register, sale: Sale, year: Int) -> Bool {
  book.tenancies[sale.plot] is some(held)
    and held.sale.value == sale
    and held.since == year
    and held.rent == sale.winner.amount
}

proof fn settling_honors(book: Register, sales: [Sale], year: Int, plot: Cell, bid: Bid) {
  require auction.is_answered(sales, plot, bid)
  require every sale in sales { is_settled(book, sale, year) }

  claim is_honored(book, plot, bid)
}
