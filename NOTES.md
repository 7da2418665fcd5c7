# Notes

## Open questions
None.

## Rules that must always hold
1. A vacant plot goes to its highest bidder, of those who haven't already won another.
2. Every bid made in the auction that a tenant won is in its plot's report exactly once, as won, lost
   or withdrawn, and no other bid is. A bid is shown as withdrawn only if its maker won another plot
   in that round, for the amount shown, which is at least as high.
3. Distance is measured along routes that exist, by the quickest of them.
4. The population equals arrivals minus departures. It's counted in people, and nobody is born or
   dies.
5. Each household has exactly one home, and no plot has two tenants.
6. I lay only roads, bridges and footpaths, and nobody else changes them. Buildings stand only on
   fields.
7. The same seed and keys grow the same town.
8. The twin is exactly the town that my other years' strokes and passes would have grown, whenever and
   however quickly I chose the works, and whatever I looked at before. No year's twin or figures are
   ever shown under another's name.
9. Passes, looking and comparing never change my town.
10. Rules 1 to 5 hold in the twin too.
11. `u` leaves my town exactly as it was before the stroke that it takes back. It changes the ground
    of just one cell, and never takes back a stroke of an earlier year.
12. No household ever bids for the plot of the job that it bids from, in either town. That goes for its
    own job and for an opening, whether or not the employer is bidding.

## Other rules that a player would notice
- Ways cost nothing, and can be taken up again. The valley is 40 cells by 24.
- A plot has one tenant, and opens only onto the ways on its four sides.
- Nobody bids for a plot that has no route from the landing, or bids less than the £8 that a field
  earns.
- Plots are sold one at a time, starting with the one that has the highest bid. A winner's bids for
  the plots that are still unsold are withdrawn.
- Of equal bids, the one made first wins, and those already in town bid before newcomers.
- The winner pays their bid. After that, the rent is reset each year to what the plot is worth to
  them. If that's under £8, they give it up and bid for another.
- A year's rents and bids go by the town as it stood before that year's moves, so a rent can differ
  from what the inspector says that the plot is worth now.
- A tenant bids £4 less for any plot but the one that they have, for the cost of moving.
- When a lease ends, about one tenant in seven leaves town without bidding.
- A newcomer who wins no plot counts as neither an arrival nor a departure.
- Jobs go to the households with the shortest commutes, and are matched again after every change. A
  household that moves keeps its job. If it has none, or one that's cut off from the landing, it
  bids near an open one, which needn't be the nearest. Residents get the open jobs before newcomers,
  and in one round of bidding each serves one bidder. If none is left, a household keeps the job
  that's cut off.
- A household says "No job within reach" only if it has no route to the landing, a shop or a
  workshop. Any other that has no job says "All jobs within reach are taken".
- A household that loses its job gets no years of grace. It gives up its home the next year, and
  leaves town unless a job is open.
- A workshop bids £1 less for each open job in town, and for every eight workshops. Jobs and
  workshops that are cut off from the landing don't count, and no newcomer comes for such a job.
- The legend counts only the open jobs that the landing has a route to.
- One workshop comes to look each year. So do up to two shops, as long as the town would still have
  eight households for each shop.
- "Nearby" is measured along routes too: six minutes for a shop, and four for a workshop's noise and
  for the price of ground.
- A bridge spoils the river view on its side of a plot. It doesn't spoil a quiet lane, as a road does.
- A tenant who signs a lease rebuilds if their rent calls for a taller building, or if it's 70
  years old. An empty building falls down after 15 years.
- A plot shows the auction that its present tenant won. An empty one shows none.
- Withdrawn bids come after the losing ones, under a heading that's left out if there are none. The
  highest is first, and of equal bids the one made first. Each has the bid that won its maker the
  other plot, and neither figure changes afterwards.
- An auction's heading counts the withdrawn bids too, and says "unopposed" only if nobody else bid.
- The pen never turns a tenant out unless the player presses Enter. The tenant then bids for the
  vacant plots at once, and leaves town if none will do.
- A household that's turned out isn't sure of its job. Jobs are matched again first, with its walk
  measured to the new way, so a footpath's extra minute can lose it the job to a neighbor.
- A road may replace a footpath, but a footpath that meets a road leaves it a road.
- The pen clears an empty building without asking.
- At the end of a bridge, the pen goes on as a road or a footpath, whichever was last chosen.
- Putting a pen down pauses the years, and they wait while a dialog is open.
- `q` asks first, if a way that she laid is still there or a year has run. Only `y` answers yes, and
  `q` does nothing there. Ctrl-C doesn't ask.

### The twin
- A stroke is a use of the pen that changed a cell's ground in the player's town. A year's works are
  all of its strokes that `u` hasn't taken back, even if they undo each other. Any stroke chooses the
  latest works, and `[` and `]` stop at the ends.
- A pass is any pen being put down on, or moving onto, a cell that needs no change in her town. An
  obstacle isn't one, and nor is Enter or a move that the map's edge stops. In a year that has strokes,
  its passes belong to its works, whether before or after the first stroke. In any other year they
  count for nothing. A pass never changes which works are chosen.
- The twin gets every stroke and pass of the other works, with the same pen, cell, year and order.
  There each follows the pen's rules for the twin's ground. If it changes that, it turns out any
  tenant. Otherwise it does nothing, as when a road's pen passed over a bridge that the twin lacks.
  Past the end of a bridge, the pen is the road or footpath that it went on as.
- `t` lifts the pen, and leaves the cursor, the coloring and the clock alone. `w`, `[` and `]` leave
  the pen as it is.
- While the twin is shown, the bottom line says "Without the works of 1820". `r`, `b`, `f`, `x` and
  `u` only say "Press t to return to your town.", so they don't pause the years. Enter still inspects,
  and `q` still asks about her own town.
- With no works yet, `t`, `w`, `[` and `]` only say "No works to compare yet.", so `t` doesn't lift
  the pen, and colorings 6 and 7 measure nothing.
- In her own town, `[` and `]` say which works are chosen. What a key says takes the place of the
  news until the next key, or for three seconds if the years are running.
- Each press of `[` or `]` moves one year of works, but a run of them grows only the twin that she
  stops at. The run is over after a tenth of a second with no key, or at any other key, which then
  acts on that twin. Ctrl-C doesn't wait for one that hasn't been begun.
- Until then the earlier twin stays, under its own name. If it's shown, or coloring 6 or 7 is, the
  screen says "Growing the twin for 1800…".

### Taking back
- `u` takes back the present year's latest stroke, one each time, and there's no redo. It lifts the
  pen, puts the cursor on that cell and says "Took back the stroke at 15,13." It leaves the coloring
  and the clock alone.
- The passes since that stroke go with it. Earlier ones stay, and if the year has no stroke left, they
  count again once it has another.
- An empty building that the stroke cleared stands again. A tenant whom it turned out has the same
  plot, lease and auction again, and no longer counts as having left.
- If the year still has strokes, its works are chosen. Otherwise those that were chosen just before
  its first stroke are, or none if there were none. The next stroke is then the year's first.
- With no stroke this year, `u` only says "Nothing to take back this year.", so the pen stays down. In
  a dialog it does nothing.
- It's instant, unless it changes which works are chosen. Then it may take as long as `[`.

### Comparing
- Coloring 6 is her rent minus the twin's. A cell with no tenant counts as £8, and one with none in
  either town isn't measured.
- Coloring 7 is the twin's time on foot from the landing minus hers, for ways and plots alike. A cell
  with a route only in her town is "opened", and only in the twin "cut off". One with neither isn't
  measured.
- Both measure the same whichever town is shown. What they don't measure is drawn faintly, as it is
  in the town shown.
- In `w`, the mean commute is over households with jobs, and the rents are over all tenants. Means
  have one decimal, with halves rounded up. A difference is between the two figures as shown, and has
  a sign unless it's 0 or 0.0. A mean of nothing is "none", and so is its difference.
- `w` or Esc closes that dialog, and so do Enter and `q`, as they do the help and the inspector.

### The screen
- The cursor's column and row, from 1 at the top left, are at the right of the header.
- In colorings 2 to 7 a cell is three columns wide and not two, so that its number has a space after
  it. A number over 99 is drawn as `++`, and one under -9 as `--`. The legend gives it whole.
- A cropped map has an arrow in the middle of each side that has more. It takes the place of one
  cell, but never the cursor's.
