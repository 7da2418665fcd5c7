# Notes

## Open questions
- **Does a bid still stand once its bidder has won another plot?** SPEC.md doesn't say. Here it
  doesn't, since that would give a household two homes. Plots are sold one at a time, the most
  wanted first, and a winner takes no part in that year's later sales. So a bid is withdrawn only
  when its bidder has won with one at least as high. A withdrawn bid isn't shown, so a plot may
  say "unopposed" though others wanted it. The inspector could list those bids as withdrawn.
- **Is the population counted in people or in households?** Here it's people. Nobody is born or
  dies, since the population has to equal arrivals minus departures.
- **Should a household keep its lease when it loses its job?** Here it gives up its home the next
  year, and leaves town unless a job is open. Its report says "No job within reach" even if the jobs
  are near and just taken. It could be given a few years' grace.
- **Should a household that's turned out be sure of its job?** Here jobs are matched again first,
  with its walk measured to the new way. A footpath adds a minute, so where jobs are short it may
  lose its job to a neighbor and leave town, when a road would have let it move.
- **Does a bridge spoil a quiet lane, or a view of the river?** Here only a road spoils a lane, though
  carts use a bridge and the landing too. A plot isn't on the river on a side that's bridged.

## Rules that must always hold
1. A vacant plot goes to its highest bidder.
2. Inspecting a plot shows every bid that lost it.
3. Distance is measured along routes that exist, by the quickest of them.
4. The population equals arrivals minus departures.
5. Each household has exactly one home, and no plot has two tenants.
6. I lay only roads, bridges and footpaths, and nobody else changes them. Buildings stand only on
   fields.

## Other rules that a player would notice
- Ways cost nothing, and can be taken up again. The valley is 40 cells by 24.
- A plot has one tenant, and opens only onto the ways on its four sides.
- Nobody bids for a plot that has no route from the landing, or bids less than the £8 that a field
  earns.
- Of equal bids, the one made first wins, and those already in town bid before newcomers.
- The winner pays their bid. After that, the rent is reset each year to what the plot is worth to
  them. If that's under £8, they give it up and bid for another.
- A year's rents and bids go by the town as it stood before that year's moves, so a rent can differ
  from what the inspector says that the plot is worth now.
- A tenant bids £4 less for any plot but the one that they have, for the cost of moving.
- When a lease ends, about one tenant in seven leaves town without bidding.
- A newcomer who wins no plot counts as neither an arrival nor a departure.
- Jobs go to the households with the shortest commutes, and are matched again after every change. A
  household that moves keeps its job. If it has none, or one that's cut off from the landing, it
  bids near an open one, which needn't be the nearest. Residents get the open jobs before newcomers.
- A workshop bids £1 less for each open job in town, and for every eight workshops. Jobs and
  workshops that are cut off from the landing don't count, and no newcomer comes for such a job.
- One workshop comes to look each year. So do up to two shops, as long as the town would still have
  eight households for each shop.
- "Nearby" is measured along routes too: six minutes for a shop, and four for a workshop's noise and
  for the price of ground.
- A tenant who signs a lease rebuilds if their rent calls for a taller building, or if it's 70
  years old. An empty building falls down after 15 years.
- A plot shows the auction that its present tenant won. An empty one shows none.
- The pen never turns a tenant out unless the player presses Enter. The tenant then bids for the
  vacant plots at once, and leaves town if none will do.
- A road may replace a footpath, but a footpath that meets a road leaves it a road.
- The pen clears an empty building without asking.
- At the end of a bridge, the pen goes on as a road or a footpath, whichever was last chosen.
- Putting a pen down pauses the years, and they wait while a dialog is open.
- `q` asks first, once a way has been laid or a year has run. Ctrl-C doesn't ask.
- The player's "latest works" are all that she laid or took up in the last year in which she did any.
  The change in rent since then counts a plot with no tenant as earning £8.
