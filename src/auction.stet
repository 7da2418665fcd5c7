// Sells vacant plots to their highest bidders.
import ./grid { Cell }
import ./tenants { Tenant }

// `amount` is a yearly rent, in pounds.
pub data Bid { bidder: Tenant, amount: Int }

pub data Lot { plot: Cell, bids: List<Bid> }

// A bid whose maker won another plot before this one was sold. `paid` is the bid that won it.
pub data Withdrawal { bid: Bid, paid: Int }

// The losing bids run from the highest to the lowest, and so do the withdrawn ones.
pub type Sale {
  pub readonly plot: Cell,
  pub readonly winner: Bid,
  pub readonly losers: List<Bid>,
  pub readonly withdrawals: List<Withdrawal>,
}
  claim every loser in @losers { loser.amount <= @winner.amount }

pub spec fn Sale.bids(self) -> [Bid] {
  [@winner] + @losers + @withdrawals.map(withdrawal => withdrawal.bid)
}

// The bids of those who won the `earlier` sales are withdrawn. Returns none if no bid is left. Of
// equal bids, the one that was made first wins.
pub fn sell(lot: Lot, earlier: [Sale] = []) -> Sale? {
  claim (result is none) == every bid in lot.bids { has_won(earlier, bid.bidder) }

  // No bid is lost, changed or made up.
  claim if result is some(sale) { is_from(sale, lot) }
  claim if result is some(sale) { withdraws_winners(sale, earlier) }

  var ranked = copy lot.bids, standing = List<Bid>(), withdrawals = List<Withdrawal>()
  ranked.sort_with((a, b) => a.amount > b.amount)
  for seen, bid in ranked {
    invariant is_permutation(
      standing + withdrawals.map(withdrawal => withdrawal.bid),
      ranked[..seen],
    )

    match paid_by(bid.bidder, earlier) {
      some(paid) => withdrawals.push(Withdrawal { bid, paid })
      none => standing.push(bid)
    }
  }

  if standing.is_empty() { return none }
  Sale { plot: lot.plot, winner: standing[0], losers: copy standing[1..], withdrawals }
}

// Returns none if the bidder won none of the sales.
fn paid_by(bidder: Tenant, sales: [Sale]) -> Int? {
  sales.first_where(sale => sale.winner.bidder.id == bidder.id)?.winner.amount
}

// A bid is withdrawn just when its maker has already won.
spec fn withdraws_winners(sale: Sale, earlier: [Sale]) -> Bool {
  not has_won(earlier, sale.winner.bidder)
    and (every bid in sale.losers { not has_won(earlier, bid.bidder) })
    and every withdrawal in sale.withdrawals {
      any won in earlier { is_cause(won, withdrawal) }
    }
}

spec fn has_won(sales: [Sale], bidder: Tenant) -> Bool {
  any sale in sales { sale.winner.bidder.id == bidder.id }
}

// The withdrawn bid's maker won this sale, for the amount that's recorded.
spec fn is_cause(won: Sale, withdrawal: Withdrawal) -> Bool {
  won.winner.bidder.id == withdrawal.bid.bidder.id and won.winner.amount == withdrawal.paid
}

// Sells the lots one at a time, starting with the one that has the highest bid. Each bidder wants
// one plot, so a winner's other bids are withdrawn.
pub fn sell_all(lots: [Lot]) -> List<Sale> {
  require every i in 0..lots.size {
    every j in 0..i { lots[i].plot != lots[j].plot }
  }

  // Nobody wins twice.
  claim every i in 0..result.size {
    every j in 0..i { result[i].winner.bidder.id != result[j].winner.bidder.id }
  }

  // No bid is made up, and none is overlooked.
  claim every sale in result {
    any lot in lots { is_from(sale, lot) }
  }

  claim every lot in lots {
    every bid in lot.bids { is_answered(result, lot.plot, bid) }
  }

  claim every sale in result {
    every withdrawal in sale.withdrawals {
      any won in result { is_won_elsewhere(won, sale.plot, withdrawal) }
    }
  }

  var open = copy lots, sales = List<Sale>()
  loop {
    invariant open.size == lots.size and every i in 0..lots.size { open[i].plot == lots[i].plot }

    invariant every lot in open {
      every bid in lot.bids {
        every sale in sales {
          sale.plot != lot.plot and sale.winner.bidder.id != bid.bidder.id
        }
      }
    }

    invariant every i in 0..lots.size {
      every bid in lots[i].bids {
        open[i].bids.has(bid) or is_answered(sales, lots[i].plot, bid)
      }
    }

    invariant every i in 0..lots.size {
      every bid in open[i].bids { lots[i].bids.has(bid) }
    }

    invariant every sale in sales {
      every withdrawal in sale.withdrawals {
        any won in sales { is_won_elsewhere(won, sale.plot, withdrawal) }
      }
    }

    next = most_wanted(open) else break
    sale = sell(lots[next], sales) else panic("the most wanted lot has a bid")
    open = open.map(lot => still_open(lot, sale))
    sales.push(sale)
  }

  sales
}

spec fn is_from(sale: Sale, lot: Lot) -> Bool {
  sale.plot == lot.plot and is_permutation(sale.bids(), lot.bids)
}

// The bid for this plot was withdrawn for another, which its maker won with a bid at least as high.
pub spec fn is_won_elsewhere(won: Sale, plot: Cell, withdrawal: Withdrawal) -> Bool {
  won.plot != plot and is_cause(won, withdrawal) and withdrawal.paid >= withdrawal.bid.amount
}

// Either the bidder won a plot no later than this one was sold, and with a bid at least as high, or
// this bid is among its losers.
pub spec fn is_answered(sales: [Sale], plot: Cell, bid: Bid) -> Bool {
  any i in 0..sales.size {
    ((sales[i].winner.bidder.id == bid.bidder.id and sales[i].winner.amount >= bid.amount)
        or (sales[i].plot == plot and sales[i].losers.has(bid)))
      and every j in 0..i { sales[j].plot != plot }
  }
}

// Returns none if no lot has a bid.
fn most_wanted(lots: [Lot]) -> Size? {
  claim if result is some(at) {
    at < lots.size and any top in lots[at].bids { is_ceiling(lots, top.amount) }
  } else {
    every lot in lots { lot.bids.is_empty() }
  }

  var best: (Size, Int)? = none
  for at, lot in lots {
    // The best is a real bid, and none in the lots so far is higher.
    invariant if best is some((leader, amount)) {
      has_bid_of(lots, leader, amount) and is_ceiling(lots[..at], amount)
    } else {
      every earlier in lots[..at] { earlier.bids.is_empty() }
    }

    for seen, bid in lot.bids {
      invariant if best is some((leader, amount)) {
        has_bid_of(lots, leader, amount)
          and is_ceiling(lots[..at], amount)
          and every earlier in lot.bids[..seen] { earlier.amount <= amount }
      } else {
        seen == 0 and every earlier in lots[..at] { earlier.bids.is_empty() }
      }

      if best is not some((_, amount)) or bid.amount > amount { best = (at, bid.amount) }
    }
  }

  best?.0
}

spec fn has_bid_of(lots: [Lot], at: Size, amount: Int) -> Bool {
  at < lots.size and any bid in lots[at].bids { bid.amount == amount }
}

spec fn is_ceiling(lots: [Lot], amount: Int) -> Bool {
  every lot in lots {
    every bid in lot.bids { bid.amount <= amount }
  }
}

// Returns the lot with only the bids that still stand after a sale.
fn still_open(lot: Lot, sale: Sale) -> Lot {
  bids = lot.bids.filter(bid => lot.plot != sale.plot and bid.bidder.id != sale.winner.bidder.id)
  Lot { plot: lot.plot, bids }
}
