# A Town That Builds Itself

A full-screen terminal game. You start with a river, a landing and empty fields, and lay only roads,
bridges and footpaths. Households, shops and workshops bid for the plots, and a town grows around
the travel times that you made.

    stet build
    tmp/main        # a new valley
    tmp/main 1      # the same seed gives the same river, and the same town if you lay the same ways

It fits a terminal of 80 by 24, and shows the whole valley at 114 by 28, or at 154 by 29 when the
map has numbers on it. An arrow marks each side of a cropped map that has more, and the cursor's
column and row are at the top right. Nothing is saved.

For a first town, press `r`, then the left arrow ten times, and then `d` twice. Move onto a building
to see who won it, who lost it and who withdrew, and press `2` to see the rents.

| Key | What it does |
|-|-|
| arrows, `h` `j` `k` `l` | Move the cursor, five cells at a time with Shift |
| `r`, `b`, `f`, `x` | Put down the pen for a road, a bridge, a footpath or erasing. It works on each cell that you move to |
| Esc | Lift the pen |
| `u` | Take back this year's latest stroke of the pen. Press it again for the one before |
| Space, `+`, `-` | Run or pause the years, and set the speed |
| `n`, `d` | Run one year, or a decade |
| `1` to `7`, or `c` | Color the map by use, rent, commute, age or traffic, or by the rent added or the minutes saved by the chosen works |
| `[`, `]` | Choose the works of an earlier or a later year |
| `t` | Switch between your town and its twin, which never had the chosen works |
| `w` | Show what the chosen works did, in figures |
| `i`, Enter | Inspect a plot: every bid, and the reasons for its rent |
| `?`, `q` | Help, and quit |

## Taking back a slip
`u` takes back one stroke, so a move with Shift may need five. It lifts the pen and goes to that cell,
which gets back its ground, and any building or tenant that the stroke cleared. It doesn't reach an
earlier year, and there's no redo.

The stroke is no longer among the year's works, and nor is anything that the pen has passed over since.
If the year has other strokes, its works are chosen. If not, you're back to the works that you were
comparing before its first stroke.

## What a road did
A year's works are all that you laid or took up in it. One year's works are chosen, and laying or
taking up anything chooses the latest. A twin town grows from the same seed with all of your works
but those, and the years run in both.

The twin gets the whole line that you drew, even where the pen only *passed* over a cell that needed no
change in your town. So a street that crosses the chosen road is unbroken in the twin. That has a
limit: if you retrace a chosen road with the pen down, in a year with other works, the twin gets that
road then. Lift the pen to avoid it. In a year when you lay and take up nothing, passes don't count.

`t` shows the twin, which you can inspect and color but not change. Coloring 6 is your rent minus the
twin's, where a plot with no tenant counts as £8. Coloring 7 is the minutes saved on foot from the
landing, with `**` where the works opened a route and `XX` where they cut one off. `w` sets the two
towns' figures side by side. Choosing other works grows the twin again, which takes a few seconds in
a large town that's centuries old. You can hold `[` or `]` down, and wait only for the year that you
stop at.

Works also change who happens to come, so small differences are partly luck.

## How the town decides
- **Travel.** A cell of road or bridge takes a minute, and one of footpath two. Carts can't use a
  footpath. Nobody crosses a field or swims.
- **Households** come for open jobs, and bid more the nearer a plot is to work. They like a shop
  nearby, the river and a quiet footpath, and dislike workshops. They never bid for the plot that
  their job is on.
- **Shops** bid for the commuters who pass the door, and share them with the other shops on the way.
- **Workshops** need a cart road to the landing. They bid less the longer it is, and the dearer the
  ground around them. They bring most of the jobs, and the river trade makes them boom and slump.
- **Leases** last 10 to 16 years, and then the plot goes back to auction. That's how a house becomes
  a shop. A building that nobody wants stands empty, and in the end falls down.

## What's proved
These rules are proved of the town and of its twin. Three things that they rely on are only
tested: what each key does, what the screen shows, and what a plot is worth to someone, apart from
the charges for travel below. It isn't proved that the program never panics.

- **The highest bid wins.** Everyone who's looking bids what each vacant field is worth to them, if
  that's at least what a field earns and it isn't the plot of their job. The plot goes to the highest
  bidder who hasn't won another, and that bid is the rent. This holds each year, and when the pen
  turns a tenant out. Who comes to bid, and who wins a tie, are only tested.
- **Every bid is kept.** A tenant's auction lists each bid for the plot once, as won, lost or
  withdrawn, and doesn't change during the lease. No bid is made up. A bid is withdrawn only if its
  maker won another plot in that round, with a bid at least as high. The plot's report has a line for
  each bid.
- **A household bids from its job.** If it has none, or the job is cut off from the landing, it bids
  from an open one, and no two bidders in a round get the same opening. If none is left, it keeps any
  job that it had. It never bids for the plot of the job that it bids from. Who has which job, which
  jobs are open, and that residents get them before newcomers, are only tested.
- **Rent follows worth.** Each year of a lease, the rent is reset to what the plot is worth to its
  tenant, going by the town before that year's moves. The tenant gives the plot up if that's less than
  a field earns, or if it's a household with no job. So no rent is less than a field earns. That a
  tenant gives up a plot that has lost its route to the landing is only tested.
- **Distance follows routes.** Each travel time is that of the quickest journey over the ways as they
  are now, and there's no time only if there's no journey. That covers commutes, walks from the
  landing, hauls by cart, and which shops and workshops are nearby.
- **Travel is paid for.** Nobody bids without a route from the landing. A household also needs one to
  work, and a workshop a cart road, and each bids less for every minute of it. A household's yearly
  rent allows for its commute in the same way. That a workshop's allows for its haul is only tested.
- **The population equals arrivals minus departures,** where the population is the people in all of
  the homes.
- **Each household has exactly one home.** No tenant has two plots, and between years nobody is
  waiting for one. Each tenant has a building of its own use, and every other building is empty.
- **Only you change the ways.** A year leaves the land as it was. A stroke of the pen changes just one
  cell's ground, to what that pen lays. Moving the pen or putting it down turns nobody out. Tenants
  and buildings are only ever on fields.
- **The twin is exactly the town that your other works would have grown,** whenever and however
  quickly you chose the works to leave out, and whatever you looked at before. It gets every stroke
  and pass of the other years that have strokes, with the same pen, cell, year and order. Any stroke
  chooses this year's works, and a pass leaves the choice alone. Which moves of the pen are passes,
  which year `[` and `]` choose, and the figures that compare the towns, are only tested.
- **Choosing works runs no years.** The twin is grown afterwards, for the works that are then chosen.
  That this happens when your keys pause or before any other key, and that the screen gives each twin
  its own name, are only tested.
- **Taking a stroke back leaves your town exactly as it was before it,** with its tenants and
  buildings. It takes back just this year's latest stroke and the passes since, and never an earlier
  year's. The cursor goes to that cell, and the pen lifts. This year's works are chosen if any are
  left, and otherwise those that were chosen before its first stroke. No years are run again unless
  that calls for another year's twin. With no stroke this year, or while the twin is shown, only the
  message changes.
- **Passes, looking and comparing never change your town.** Passing over a cell, switching towns,
  choosing works, opening the comparison, coloring and moving with the pen lifted all leave it exactly
  as it was. While the twin is shown, only the years change it.

## What's only tested
- Against a slow, plain model, on jumbled towns in each corner of the map: who gets which job, the
  path of each commute, the price of ground nearby, the traffic, and the shops' customers.
- Against that model's times, on grown towns: each time in a report, the map's commute coloring, and
  the route that's drawn from a tenant.
- Against that model's routes: why a household says that it has no job, and the legend's count of
  open jobs.
- Against a plain model of the bidding, through years and strokes of the pen: each line of every
  tenant's auction.
- Against towns that are grown afresh, on drawn games in which lines cross and some strokes are taken
  back: which moves are passes, which works are chosen, and the whole of both towns. The minutes saved
  in those games are checked against the model's times.
- Against a second game that waits after each key: the screen during and after runs of `[` and `]`.
- With each key held, in both towns and in each dialog: that only `y` at "Quit?" ends a game that has
  a town to lose. Ctrl-C ends it without asking.
- Against a second game that never had the works: the twin's screens, and coloring 6.
- Over decades of a large town: which newcomers come, that residents bid first, the length of
  leases, and how many tenants retire. A tenant who doesn't retire bids again.
- On jumbled towns: that a district with no route to it changes no plot's worth, and that a resident
  household has a route to work from any plot that a newcomer has one from.
- Against a record of each year's tenants: what a building used to be, and until when.
- That arrivals and departures are each the people who really came and went.
- By example: the minutes that a cell takes, the amounts in an appraisal, ties, when buildings rise
  and fall, and the rest of the screen and keys. That includes scrolling through an auction of over
  forty bids.
- The built program, on a valley that's covered in streets, for three centuries, with a twin as large.
  A dozen strokes are then taken back, one of which turned a tenant out.
- The time that the built program takes over runs of `[` and `]`, typed together or held, in such a
  valley with works in 60 years.

That no plot is put up for auction twice at once, that each winner is still looking for a plot, and
that the plot is still vacant, are checked at run time.
