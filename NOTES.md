# Notes

## Open questions
None.

## Rules that must always hold
1. A vacant plot goes to its highest bidder, of those who haven't already won another.
2. Every bid made in the auction that a tenant won is in its plot's report exactly once, as won, lost
   or withdrawn, and no other bid is. A bid is shown as withdrawn only if its maker won another plot
   in that round, for the amount shown, which is at least as high.
3. Distance is measured along routes that exist, by the quickest of them.
4. The population equals arrivals minus departures. It's counted in people, and nobody is born or
   dies.
5. Each household has exactly one home, and no plot has two tenants.
6. I lay only roads, bridges and footpaths, and nobody else changes them. Buildings stand only on
   fields.
7. The same seed and keys grow the same town.

## Other rules that a player would notice
- Ways cost nothing, and can be taken up again. The valley is 40 cells by 24.
- A plot has one tenant, and opens only onto the ways on its four sides.
- Nobody bids for a plot that has no route from the landing, or bids less than the £8 that a field
  earns.
- Plots are sold one at a time, starting with the one that has the highest bid. A winner's bids for
  the plots that are still unsold are withdrawn.
- Of equal bids, the one made first wins, and those already in town bid before newcomers.
- The winner pays their bid. After that, the rent is reset each year to what the plot is worth to
  them. If that's under £8, they give it up and bid for another.
- A year's rents and bids go by the town as it stood before that year's moves, so a rent can differ
  from what the inspector says that the plot is worth now.
- A tenant bids £4 less for any plot but the one that they have, for the cost of moving.
- When a lease ends, about one tenant in seven leaves town without bidding.
- A newcomer who wins no plot counts as neither an arrival nor a departure.
- Jobs go to the households with the shortest commutes, and are matched again after every change. A
  household that moves keeps its job. If it has none, or one that's cut off from the landing, it
  bids near an open one, which needn't be the nearest. Residents get the open jobs before newcomers,
  and in one round of bidding each serves one bidder. If none is left, a household keeps the job
  that's cut off.
- A household says "No job within reach" only if it has no route to the landing, a shop or a
  workshop. Any other that has no job says "All jobs within reach are taken".
- A household that loses its job gets no years of grace. It gives up its home the next year, and
  leaves town unless a job is open.
- A workshop bids £1 less for each open job in town, and for every eight workshops. Jobs and
  workshops that are cut off from the landing don't count, and no newcomer comes for such a job.
- The legend counts only the open jobs that the landing has a route to.
- One workshop comes to look each year. So do up to two shops, as long as the town would still have
  eight households for each shop.
- "Nearby" is measured along routes too: six minutes for a shop, and four for a workshop's noise and
  for the price of ground.
- A bridge spoils the river view on its side of a plot. It doesn't spoil a quiet lane, as a road does.
- A tenant who signs a lease rebuilds if their rent calls for a taller building, or if it's 70
  years old. An empty building falls down after 15 years.
- A plot shows the auction that its present tenant won. An empty one shows none.
- Withdrawn bids come after the losing ones, under a heading that's left out if there are none. The
  highest is first, and of equal bids the one made first. Each has the bid that won its maker the
  other plot, and neither figure changes afterwards.
- An auction's heading counts the withdrawn bids too, and says "unopposed" only if nobody else bid.
- The pen never turns a tenant out unless the player presses Enter. The tenant then bids for the
  vacant plots at once, and leaves town if none will do.
- A household that's turned out isn't sure of its job. Jobs are matched again first, with its walk
  measured to the new way, so a footpath's extra minute can lose it the job to a neighbor.
- A road may replace a footpath, but a footpath that meets a road leaves it a road.
- The pen clears an empty building without asking.
- At the end of a bridge, the pen goes on as a road or a footpath, whichever was last chosen.
- Putting a pen down pauses the years, and they wait while a dialog is open.
- `q` asks first, once a way has been laid or a year has run. Ctrl-C doesn't ask.
- The player's "latest works" are all that she laid or took up in the last year in which she did any.
  The change in rent since then counts a plot with no tenant as earning £8.
