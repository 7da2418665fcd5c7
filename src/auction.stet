// Sells vacant plots to their highest bidders.
import ./grid { Cell }
import ./tenants { Tenant }

// `amount` is a yearly rent, in pounds.
pub data Bid { bidder: Tenant, amount: Int }

pub data Lot { plot: Cell, bids: List<Bid> }

// The losing bids run from the highest to the lowest.
pub type Sale { pub readonly plot: Cell, pub readonly winner: Bid, pub readonly losers: List<Bid> }
  claim every loser in @losers { loser.amount <= @winner.amount }

// Returns none if nobody bid. Of equal bids, the one that was made first wins.
pub fn sell(lot: Lot) -> Sale? {
  claim (result is none) == lot.bids.is_empty()

  // No bid is lost, changed or made up.
  claim if result is some(sale) {
    sale.plot == lot.plot and is_permutation([sale.winner] + sale.losers, lot.bids)
  }

  var ranked = copy lot.bids
  ranked.sort_with((a, b) => a.amount > b.amount)
  if ranked.is_empty() { return none }
  Sale { plot: lot.plot, winner: ranked[0], losers: copy ranked[1..] }
}

// Sells the lots one at a time, starting with the one that has the highest bid. Each bidder wants
// one plot, so a winner's other bids are withdrawn.
pub fn sell_all(lots: [Lot]) -> List<Sale> {
  require every i in 0..lots.size {
    every j in 0..i { lots[i].plot != lots[j].plot }
  }

  // Nobody wins twice.
  claim every i in 0..result.size {
    every j in 0..i { result[i].winner.bidder.id != result[j].winner.bidder.id }
  }

  // No bid is made up, and none is overlooked.
  claim every sale in result {
    any lot in lots { is_from(sale, lot) }
  }

  claim every lot in lots {
    every bid in lot.bids { is_answered(result, lot.plot, bid) }
  }

  var open = copy lots, sales = List<Sale>()
  loop {
    invariant open.size == lots.size and every i in 0..lots.size { open[i].plot == lots[i].plot }

    invariant every lot in open {
      every bid in lot.bids {
        every sale in sales {
          sale.plot != lot.plot and sale.winner.bidder.id != bid.bidder.id
        }
      }
    }

    invariant every i in 0..lots.size {
      every bid in lots[i].bids {
        open[i].bids.has(bid) or is_answered(sales, lots[i].plot, bid)
      }
    }

    invariant every i in 0..lots.size {
      every bid in open[i].bids { lots[i].bids.has(bid) }
    }

    invariant every sale in sales {
      any lot in lots { is_from(sale, lot) }
    }

    next = most_wanted(open) else break
    sale = sell(open[next]) else panic("the most wanted lot has a bid")
    open = open.map(lot => still_open(lot, sale))
    sales.push(sale)
  }

  sales
}

spec fn is_from(sale: Sale, lot: Lot) -> Bool {
  sale.plot == lot.plot
    and lot.bids.has(sale.winner)
    and every bid in sale.losers { lot.bids.has(bid) }
}

// Either the bidder won a plot no later than this one was sold, and with a bid at least as high, or
// this bid is among its losers.
pub spec fn is_answered(sales: [Sale], plot: Cell, bid: Bid) -> Bool {
  any i in 0..sales.size {
    ((sales[i].winner.bidder.id == bid.bidder.id and sales[i].winner.amount >= bid.amount)
        or (sales[i].plot == plot and sales[i].losers.has(bid)))
      and every j in 0..i { sales[j].plot != plot }
  }
}

// Returns none if no lot has a bid.
fn most_wanted(lots: [Lot]) -> Size? {
  claim if result is some(at) {
    at < lots.size and any top in lots[at].bids { is_ceiling(lots, top.amount) }
  } else {
    every lot in lots { lot.bids.is_empty() }
  }

  var best: (Size, Int)? = none
  for at, lot in lots {
    // The best is a real bid, and none in the lots so far is higher.
    invariant if best is some((leader, amount)) {
      has_bid_of(lots, leader, amount) and is_ceiling(lots[..at], amount)
    } else {
      every earlier in lots[..at] { earlier.bids.is_empty() }
    }

    for seen, bid in lot.bids {
      invariant if best is some((leader, amount)) {
        has_bid_of(lots, leader, amount)
          and is_ceiling(lots[..at], amount)
          and every earlier in lot.bids[..seen] { earlier.amount <= amount }
      } else {
        seen == 0 and every earlier in lots[..at] { earlier.bids.is_empty() }
      }

      if best is not some((_, amount)) or bid.amount > amount { best = (at, bid.amount) }
    }
  }

  best?.0
}

spec fn has_bid_of(lots: [Lot], at: Size, amount: Int) -> Bool {
  at < lots.size and any bid in lots[at].bids { bid.amount == amount }
}

spec fn is_ceiling(lots: [Lot], amount: Int) -> Bool {
  every lot in lots {
    every bid in lot.bids { bid.amount <= amount }
  }
}

// Returns the lot with only the bids that still stand after a sale.
fn still_open(lot: Lot, sale: Sale) -> Lot {
  bids = lot.bids.filter(bid => lot.plot != sale.plot and bid.bidder.id != sale.winner.bidder.id)
  Lot { plot: lot.plot, bids }
}
