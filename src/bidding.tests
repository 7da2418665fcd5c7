import ./sketch { Scene, at, jumbled, profile_of, survey_of }
import ./tenants { Profile }
import ./town { next_bidding, next_market, settled }

// Returns each plot that has bids, with their amounts.
fn bids_in(scene: Scene) -> List<(Cell, List<Int>)> {
  collect_lots(scene.market(), scene.book)
    .filter(lot => not lot.bids.is_empty())
    .map(lot => (lot.plot, lot.bids.map(bid => bid.amount)))
}

test "every seeker bids for every vacant plot that it can use" {
  var scene = Scene(["L#.", "H.."])
  _ = scene.book.invite(profile_of(:home))
  _ = scene.book.invite(profile_of(:workshop))

  // The shop would have too few customers to pay what a field earns.
  _ = scene.book.invite(profile_of(:shop))
  expect bids_in(scene) == [(at(2, 0), [40, 45]), (at(1, 1), [40, 45])]
}

test "a household that moves keeps its job, and one with no job doesn't bid" {
  var scene = Scene(["L########", ".HHHHHHHH"])
  scene.book.vacate(at(1, 1))
  _ = scene.book.invite(profile_of(:home))
  expect bids_in(scene) == [(at(9, 0), [26]), (at(0, 1), [42]), (at(1, 1), [44])]
}

test "a household whose job is cut off keeps it if none is open, and can bid for its own home" {
  // The home in the gap opens onto both streets, and works in the shop.
  var scene = Scene(["L########H##", "HHHHHHHH...S"])
  scene.book.vacate(at(9, 0))
  expect bids_in(scene) == [(at(9, 0), [46])]
}

test "a household whose job is cut off uses up the last opening, and the next keeps its old job" {
  // One job is open at the landing, and the two households beyond the gap work in the workshop.
  var scene = Scene(["L#######.###", "HHHHHHH..HHW"])
  for home in [at(9, 1), at(10, 1)] { scene.book.vacate(home) }
  _ = scene.book.invite(profile_of(:home))
  workplaces = list_bidders(scene.market(), scene.book).map(
    bidder => scene.found.workplaces.first_where(
      place => bidder.prospect.work?.minutes(place.plot) == 0
    )?.plot
  )
  expect workplaces == [some(at(0, 0)), some(at(11, 1)), none]
}

test "a household bids for every plot but that of its job, be it its own job or an opening" {
  // The last household works in the workshop, and the next opening is there too.
  var scene = Scene(["L#########W", "HHHHHHHHH.~"])
  scene.book.vacate(at(10, 0))
  if each(false, true) { scene.book.dismiss_seekers() }  // The employer may have retired.
  if each(false, true) {
    scene.book.vacate(at(8, 1))
  } else {
    _ = scene.book.invite(profile_of(:home))
  }

  lots = collect_lots(scene.market(), scene.book)
  wanted = lots.filter(lot => lot.bids.any(bid => bid.bidder.use() is :home)).map(lot => lot.plot)
  expect wanted.has(at(9, 1)) and not wanted.has(at(10, 0))
}

test "a lot takes every bid, however many there are" {
  var scene = Scene(["L#."])
  for _ in 0..100 { _ = scene.book.invite(profile_of(:workshop)) }
  expect bids_in(scene).map(((plot, bids)) => (plot, bids.size))
    == [(at(2, 0), 100), (at(0, 1), 100), (at(1, 1), 100)]
}

test "a bid of what a field earns is taken, and one of a pound less isn't" {
  // The last plot on the street is 19 minutes from the landing, and a laborer offers £6 for it.
  var scene = Scene(["L##################"])
  for luck in [1, 2] { _ = scene.book.invite(Profile { ..profile_of(:home), luck }) }
  expect bids_in(scene).has((at(18, 1), [8]))
}

test "a job is on offer if it can be walked to from the landing" {
  openings = list_openings(survey_of(["L--.##", "..S..W"]))
  expect openings == List.filled(8, at(0, 0)) + [at(2, 1)]
}

test "each open job brings one household's bids, measured from its own workplace" {
  // That leaves one job at the landing, and one at the shop.
  var scene = Scene(["HHH.........", "L##########S", "HHHH........"])
  for _ in 0..3 { _ = scene.book.invite(profile_of(:home)) }
  bidders = list_bidders(scene.market(), scene.book)
  expect bidders.map(bidder => bidder.prospect.work?.minutes(at(4, 0))) == [some(8), some(5), none]
}

test "a household that's in town is never shut out of a plot that a new one can use" (seed: Int) {
  var place = settled(jumbled(seed))
  for _ in 0..2 {
    market = next_market(place)
    bidders = list_bidders(market, next_bidding(place))
    families = bidders.filter(each => each.tenant.use() is :home).map(each => each.prospect)
    residents = families.filter(each => each.plot is not none)
    newcomers = families.filter(each => each.plot is none)
    for i in 0..81 {
      plot = at(i % 9, i / 9)
      if newcomers.any(each => market.appraise(each, plot) is not none) {
        expect residents.all(each => market.appraise(each, plot) is not none)
      }
    }

    place.run_year()
  }
}

test "however a town is cut up, each open job serves one bidder, and residents bid first" (
  seed: Int,
) {
  var place = settled(jumbled(seed))
  for _ in 0..2 {
    market = next_market(place)
    prospects = list_bidders(market, next_bidding(place)).map(each => each.prospect)
    expect prospects.map(each => each.plot is none).is_sorted()
    for workplace in place.survey.workplaces {
      new_hands = prospects.count(each => {
        job = if each.plot is some(home) { place.survey.commutes[home]?.workplace } else { none }
        each.work?.minutes(workplace.plot) == 0 and job != workplace.plot
      })

      expect new_hands
        == if place.survey.is_joined(workplace.plot) { workplace.openings } else { 0 }
    }

    place.run_year()
  }
}
