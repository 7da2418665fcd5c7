# A Town That Builds Itself

A full-screen terminal game. You start with a river, a landing and empty fields, and lay only roads,
bridges and footpaths. Households, shops and workshops bid for the plots, and a town grows around
the travel times that you made.

    stet build
    tmp/main        # a new valley
    tmp/main 1      # the same seed gives the same river, and the same town if you lay the same ways

It fits a terminal of 80 by 24, and shows the whole valley at 114 by 28, or at 154 by 29 when the
map has numbers on it. An arrow marks each side of a cropped map that has more, and the cursor's
column and row are at the top right. Nothing is saved.

For a first town, press `r`, then the left arrow ten times, and then `d` twice. Move onto a building
to see who won it, who lost it and who withdrew, and press `2` to see the rents.

| Key | What it does |
|-|-|
| arrows, `h` `j` `k` `l` | Move the cursor, five cells at a time with Shift |
| `r`, `b`, `f`, `x` | Put down the pen for a road, a bridge, a footpath or erasing. It works on each cell that you move to |
| Esc | Lift the pen |
| `u` | Take back this year's latest stroke of the pen. Press it again for the one before |
| Space, `+`, `-` | Run or pause the years, and set the speed |
| `n`, `d` | Run one year, or a decade |
| `1` to `7`, or `c` | Color the map by use, rent, commute, age or traffic, or by the rent added or the minutes saved by the chosen works |
| `[`, `]` | Choose the works of an earlier or a later year |
| `t` | Switch between your town and its twin, which never had the chosen works |
| `w` | Show what the chosen works did, in figures |
| `i`, Enter | Inspect a plot: every bid, and the reasons for its rent |
| `?`, `q` | Help, and quit |

## Taking back a slip
`u` takes back one stroke, so a move with Shift may need five. It lifts the pen and goes to that cell,
which gets back its ground, and any building or tenant that the stroke cleared. It doesn't reach an
earlier year, and there's no redo.

The stroke is no longer among the year's works. If the year has others, its works are chosen. If not,
you're back to the works that you were comparing before its first stroke.

## What a road did
A year's works are all that you laid or took up in it. One year's works are chosen, and laying or
taking up anything chooses the latest. A twin town grows from the same seed with all of your works
but those, and the years run in both.

`t` shows the twin, which you can inspect and color but not change. Coloring 6 is your rent minus the
twin's, where a plot with no tenant counts as £8. Coloring 7 is the minutes saved on foot from the
landing, with `**` where the works opened a route and `XX` where they cut one off. `w` sets the two
towns' figures side by side. Choosing other works grows the twin again, which takes a few seconds in
a large town that's centuries old.

Works also change who happens to come, so small differences are partly luck.

## How the town decides
- **Travel.** A cell of road or bridge takes a minute, and one of footpath two. Carts can't use a
  footpath. Nobody crosses a field or swims.
- **Households** come for open jobs, and bid more the nearer a plot is to work. They like a shop
  nearby, the river and a quiet footpath, and dislike workshops.
- **Shops** bid for the commuters who pass the door, and share them with the other shops on the way.
- **Workshops** need a cart road to the landing. They bid less the longer it is, and the dearer the
  ground around them. They bring most of the jobs, and the river trade makes them boom and slump.
- **Leases** last 10 to 16 years, and then the plot goes back to auction. That's how a house becomes
  a shop. A building that nobody wants stands empty, and in the end falls down.

## What's proved
- **The highest bid wins.** After a year, or after the pen turns a tenant out, every bid for every
  vacant field has been answered. Either it's among that plot's losing bids, and the plot went for
  at least as much, or its bidder won that plot or another with a bid at least as high. The winner's
  rent is its bid, no bid is made up, and only vacant fields are sold. Everyone who's looking bids
  for each vacant field what it's worth to them, unless that's less than a field earns. So a plot
  can go for less than the bid of someone who won another, which is then withdrawn. Which newcomers
  come, and who wins a tie, are only tested.
- **Every bid is kept and reported,** however many there are. A tenant's auction has each bid that
  was made for the plot exactly once, as won, lost or withdrawn, and no other, and it doesn't change
  while the lease runs. A bid is withdrawn only if its maker won another plot in that round, for the
  amount that's kept with it, which is at least as high. A plot's report ends with a line for each
  bid. The headings, the wording and order of the lines, and that you can scroll to them, are only
  tested.
- **A household bids from its job.** If it has none, or one that's cut off from the landing, it takes
  the next on the list of open jobs, and each of those serves one bidder in a round. If none is left,
  it keeps any job that it had. Which jobs are on that list, and that residents take theirs before
  newcomers, are only tested.
- **Rent follows worth.** Each year, a tenant whose lease still runs stays on at exactly what the
  plot is worth to it, whether that's more or less than before. It gives the plot up, and may
  bid for another, if that's less than a field earns, if a route that it needs is gone, or if it's a
  household with no job. No rent is ever less than a field earns. The amounts that add up to a
  plot's worth are only tested, apart from the charge for travel below.
- **Distance follows routes.** Each time that the route finder gives is that of a real journey over
  the ways, no journey is quicker, and it gives no time only where there's no journey. The town's
  times are never left over from before a way was changed. Commutes, walks from the landing, and
  which shops and workshops are nearby all use its times on foot, and hauls use its times by cart.
  A household is charged for the minutes from its workplace, and a workshop for those of its haul,
  and neither bids without such a route. Whether a household gets a job, and which, is only tested,
  and so are the times on the screen.
- **The population equals arrivals minus departures,** where the population is the people in all of
  the homes.
- **Each household has exactly one home.** No tenant has two plots, and between years nobody is
  waiting for one. Each tenant has a building of its own use, and every other building is empty.
- **Only you change the ways.** A year leaves the land as it was. A stroke of the pen changes the
  ground of just one cell, to what that pen lays, and moving the pen or putting it down turns nobody
  out. Tenants and buildings are only ever on fields. What each key does is only tested.
- **The twin is exactly the town that you'd have had without the chosen works,** whenever you chose
  them and whatever you looked at before. Each use of the pen that changes the ground is recorded,
  with its pen, cell and year, and chooses that year's works. Your town is the one that the whole
  record grows from the seed, and the twin is the one that it grows without the chosen year's
  strokes. The rules above on bids, rents, routes, population and homes hold in the twin too. Which
  year `[` and `]` choose, which town the screen describes, and the numbers in `w` and in colorings 6
  and 7, are only tested.
- **Taking a stroke back leaves your town exactly as it was before it,** with its tenants and
  buildings. This year's latest stroke leaves the record, and nothing else does, so an earlier year's
  is never taken back. The ground of just that cell changes, the cursor goes there and the pen lifts.
  This year's works are chosen if any are left, and otherwise those from before its first stroke. No
  years are run again unless that changes which works are chosen. With no stroke this year, or while
  the twin is shown, only the message changes. The messages, that the coloring stays, and that `u`
  does nothing in a dialog, are only tested.
- **Looking and comparing never change your town.** Switching towns, choosing works, opening the
  comparison, coloring and moving with the pen lifted all leave it exactly as it was. While the twin
  is shown, only the years change it.

These cover the calls that return. It isn't proved that the program never panics.

## What's only tested
- Against a slow, plain model, on jumbled towns in each corner of the map: who gets which job, the
  path of each commute, the price of ground nearby, the traffic, and the shops' customers.
- Against that model's times, on grown towns: each time in a report, the map's commute coloring, and
  the route that's drawn from a tenant.
- Against that model's routes: why a household says that it has no job, and the legend's count of
  open jobs.
- Against a plain model of the bidding, through years and strokes of the pen: each line of every
  tenant's auction.
- Against towns that are grown afresh, on drawn games in which some strokes are taken back: which
  works are chosen, and the whole of both towns. The minutes saved in those games are checked against
  the model's times.
- Against a second game that never had the works: the twin's screens, and coloring 6.
- Over decades of a large town: which newcomers come, that residents bid first, the length of
  leases, and how many tenants retire. A tenant who doesn't retire bids again.
- On jumbled towns: that a district with no route to it changes no plot's worth, and that a resident
  household is never shut out of a plot that a newcomer can use.
- Against a record of each year's tenants: what a building used to be, and until when.
- That arrivals and departures are each the people who really came and went.
- By example: the minutes that a cell takes, the amounts in an appraisal, ties, when buildings rise
  and fall, and the rest of the screen and keys. That includes scrolling through an auction of over
  forty bids.
- The built program, on a valley that's covered in streets, for three centuries, with a twin as large.
  A dozen strokes are then taken back, one of which turned a tenant out.

That no plot is put up for auction twice at once, that each winner is still looking for a plot, and
that the plot is still vacant, are checked at run time.
