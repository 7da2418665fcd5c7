# Notes

## Open questions
- **Does a bid still stand once its bidder has won another plot?** SPEC.md doesn't say. Here it
  doesn't, since that would give a household two homes. Plots are sold one at a time, the most
  wanted first, and a winner takes no part in that year's later sales.
- **Is the population counted in people or in households?** Here it's people. Nobody is born or
  dies, since the population has to equal arrivals minus departures.

## Rules that must always hold
1. A vacant plot goes to its highest bidder.
2. Inspecting a plot shows every bid that lost it.
3. Distance is measured along routes that exist, by the quickest of them.
4. The population equals arrivals minus departures.
5. Each household has exactly one home, and no plot has two tenants.
6. I lay only roads, bridges and footpaths, and nobody else changes them. Buildings stand only on
   fields.
