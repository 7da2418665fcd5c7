# Notes

## Open questions
None.

## Rules that must always hold
Rules 1 to 6 hold in the twin too.

1. A vacant plot goes to its highest bidder, of those who haven't already won another.
2. Every bid made in the auction that a tenant won is in its plot's report exactly once, as won, lost
   or withdrawn, and no other bid is. A bid is shown as withdrawn only if its maker won another plot
   in that round, for the amount shown, which is at least as high.
3. No household bids for the plot of the job that it bids from. That goes for its own job and for an
   opening, whether or not the employer is bidding.
4. Distance is measured along routes that exist, by the quickest of them.
5. The population equals arrivals minus departures. It's counted in people, and nobody is born or
   dies.
6. Each household has exactly one home, and no plot has two tenants.
7. The player lays only roads, bridges and footpaths, and nobody else changes them. Buildings stand
   only on fields.
8. The same seed and keys grow the same town.
9. The twin is exactly the town that her other years' strokes and passes would have grown, whenever and
   however quickly she chose the works, and whatever she looked at before. No year's twin or figures
   are ever shown under another's name.
10. Passes, looking and comparing never change her town.
11. `u` leaves her town exactly as it was before the stroke that it takes back. It changes the ground
    of just one cell, and never takes back a stroke of an earlier year.

## Other rules that a player would notice
These are the ones that neither SPEC.md nor README.md gives.

### Bids and rents
- The valley is 40 cells by 24. A plot opens only onto the ways on its four sides.
- Nobody bids less than the £8 that a field earns.
- Plots are sold one at a time, starting with the one that has the highest bid. A winner's bids for
  the plots that are still unsold are withdrawn.
- Of equal bids, the one made first wins, and those already in town bid before newcomers.
- The winner's first rent is their bid. A tenant whose plot comes to be worth under £8 to them gives
  it up and bids for another.
- A year's rents and bids go by the town as it stood before that year's moves, so a rent can differ
  from what the inspector says that the plot is worth now.
- A tenant bids £4 less for any plot but the one that they have, for the cost of moving.
- A workshop bids £1 less for each open job in town, and for every eight workshops.
- "Nearby" is six minutes' walk for a shop, and four for a workshop's noise and for the price of
  ground.
- A bridge spoils the river view on its side of a plot. It doesn't spoil a quiet lane, as a road does.
- A tenant who signs a lease rebuilds if their rent calls for a taller building, or if it's 70 years
  old.

### Jobs, arrivals and departures
- Jobs go to the households with the shortest commutes, and are matched again after every change.
- A household that moves keeps its job. If it has none, or one that's cut off from the landing, it
  bids near an open one, which needn't be the nearest. Residents get the open jobs before newcomers,
  and in one round of bidding each serves one bidder. If none is left, a household keeps the job
  that's cut off.
- A household that loses its job gives up its home the next year, and leaves town unless a job is
  open.
- Open jobs and workshops that are cut off from the landing don't count in a workshop's bid. No
  newcomer comes for such a job, and the legend leaves it out.
- One workshop comes to look each year. So do up to two shops, as long as the town would still have
  eight households for each shop. A newcomer who wins no plot is neither an arrival nor a departure.
- When a lease ends, about one tenant in seven leaves town without bidding.

### The pen
- Ways cost nothing. A road may replace a footpath, but a footpath that meets a road leaves it a road.
- At the end of a bridge, the pen goes on as a road or a footpath, whichever was last chosen.
- The pen clears an empty building without asking, but turns a tenant out only if she presses Enter.
  The tenant then bids for the vacant plots at once, and leaves town if none will do.
- A household that's turned out isn't sure of its job. Jobs are matched again first, with its walk
  measured to the new way, so a footpath's extra minute can lose it the job to a neighbor.
- Putting a pen down pauses the years. Of the keys that compare, only `t` lifts the pen.
- `u` says "Took back the stroke at 15,13.", and doesn't pause the years. With no stroke this year it
  only says "Nothing to take back this year.", so the pen stays down. It's instant unless it changes
  which works are chosen, and then it may take as long as `[`.

### Works and passes
- A year has works if it has strokes that `u` hasn't taken back, even if they undo each other.
- A pass is any pen being put down on, or moving onto, a cell that needs no change in her town. An
  obstacle isn't one, and nor is Enter or a move that the map's edge stops. A pass never changes which
  works are chosen.
- A pass belongs to its year's works whether it comes before their first stroke or after. So one that
  outlasts the year's only stroke counts again once the year has another.
- The twin gets each stroke and pass with the same pen, cell, year and order, and there it follows the
  pen's rules for the twin's ground. If it changes that, it turns out any tenant. Otherwise it does
  nothing, as when a road's pen passed over a bridge that the twin lacks.
- Each press of `[` or `]` moves one year of works, as far as the ends. A run of them is over after a
  tenth of a second with no key, or at any other key, which then acts on the new twin. Ctrl-C doesn't
  wait for a twin that hasn't been begun.
- Until the run is over the earlier twin stays. If it's shown, or coloring 6 or 7 is, the screen says
  "Growing the twin for 1800…". Otherwise `[` and `]` say which works are chosen, in her own town.

### Comparing
- While the twin is shown, the bottom line says "Without the works of 1820". `r`, `b`, `f`, `x` and
  `u` only say "Press t to return to your town.", so they don't pause the years.
- With no works yet, `t`, `w`, `[` and `]` only say "No works to compare yet.", and colorings 6 and 7
  measure nothing.
- Colorings 6 and 7 measure the same whichever town is shown, and 7 measures ways and plots alike. A
  cell with no tenant in either town has no number in 6, and one with no route in either has none in
  7. It's drawn faintly, as it is in the town shown.
- In `w`, the mean commute is over households with jobs, and the rents are over all tenants. Means
  have one decimal, with halves rounded up. A difference is between the two figures as shown, and has
  a sign unless it's 0 or 0.0. A mean of nothing is "none", and so is its difference.

### The screen
- Columns and rows count from 1 at the top left. The arrow on a cropped map takes the place of the
  middle cell of its side, but never the cursor's.
- In colorings 2 to 7 a cell is three columns wide and not two, so that its number has a space after
  it. A number over 99 is drawn as `++`, and one under -9 as `--`. The legend gives it whole.
- What a key says takes the place of the news until the next key, or for three seconds if the years
  are running.
- A plot shows the auction that its present tenant won, whose figures never change. An empty one shows
  none. The heading counts the withdrawn bids too, and says "unopposed" only if nobody else bid.
- Withdrawn bids come after the losing ones, under a heading that's left out if there are none. The
  highest is first, and of equal bids the one made first.
- A household says "No job within reach" only if it has no route to the landing, a shop or a
  workshop. Any other that has no job says "All jobs within reach are taken".
- While a dialog is open, the years wait and no key reaches the town. Esc, Enter, `q` or the key that
  opened it closes the help, the inspector or the comparison.
- `q` asks first if a way that she laid is still in her own town, or a year has run. Only `y` answers
  yes, and `q` does nothing there. Ctrl-C doesn't ask.
