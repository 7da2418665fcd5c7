import ./tenants { Profile }

fn bid(id: Size, amount: Int) -> Bid {
  profile = Profile { kind: :household(:laborer, 2), surname: 0, luck: 0 }
  Bid { bidder: Tenant { id, profile }, amount }
}

test "the highest bid wins, and the rest are kept from high to low" {
  sale = sell(Lot { plot: 7, bids: [bid(0, 10), bid(1, 30), bid(2, 20)] }) else panic("unsold")
  expect sale.winner == bid(1, 30) and sale.losers == [bid(2, 20), bid(0, 10)]
}

expect sell(Lot { plot: 7, bids: [bid(4, 10), bid(1, 10)] })?.winner == bid(4, 10)
expect sell(Lot { plot: 7, bids: [] }) is none

test "a winner drops out, and the next plot goes to the highest of those who are left" {
  sales = sell_all([
    Lot { plot: 1, bids: [bid(0, 40), bid(1, 15), bid(2, 12)] },
    Lot { plot: 2, bids: [bid(0, 50), bid(1, 20)] },
    Lot { plot: 3, bids: [bid(0, 45)] },
  ])
  expect sales.map(sale => (sale.plot, sale.winner, sale.losers))
    == [(2, bid(0, 50), [bid(1, 20)]), (1, bid(1, 15), [bid(2, 12)])]
}

// Each row has the bids of five bidders for one plot.
test "every bid is in its plot's sale, and is withdrawn if its bidder had already won a plot" (
  amounts: [[u8?; 5]; 4],
) {
  var lots = List<Lot>()
  for plot, row in amounts {
    var bids = List<Bid>()
    for id, amount in row {
      if amount is some(pounds) { bids.push(bid(id, pounds % 8)) }
    }

    lots.push(Lot { plot, bids })
  }

  sales = sell_all(lots)
  for lot in lots {
    expect sales.count(sale => sale.plot == lot.plot) <= 1
    turn = sales.find_where(sale => sale.plot == lot.plot) else sales.size
    standing = lot.bids.filter(made => sales[..turn].all(sale => sale.winner.bidder != made.bidder))
    shown: List<Bid> = if sales.get(turn) is some(sale) { [sale.winner] + sale.losers } else { [] }
    expect shown == standing.sorted_by(made => -made.amount)

    sale = sales.get(turn) else continue
    expect sale.withdrawals.map(withdrawal => withdrawal.bid)
      == lot.bids.filter(made => not standing.has(made)).sorted_by(made => -made.amount)
  }
}
