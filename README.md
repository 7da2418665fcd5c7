# A Town That Builds Itself

A full-screen terminal game. You start with a river, a landing and empty fields, and lay only roads,
bridges and footpaths. Households, shops and workshops bid for the plots, and a town grows around
the travel times that you made.

    stet build
    tmp/main        # a new valley
    tmp/main 1      # the same seed gives the same river, and the same town if you lay the same ways

It fits a terminal of 80 by 24, and shows the whole valley at 114 by 28. Nothing is saved.

For a first town, press `r`, then the left arrow ten times, and then `d` twice. Move onto a building
to see who won it and who lost it, and press `2` to see the rents.

| Key | What it does |
|-|-|
| arrows, `h` `j` `k` `l` | Move the cursor, five cells at a time with Shift |
| `r`, `b`, `f`, `x` | Put down the pen for a road, a bridge, a footpath or erasing. It works on each cell that you move to |
| Esc | Lift the pen |
| Space, `+`, `-` | Run or pause the years, and set the speed |
| `n`, `d` | Run one year, or a decade |
| `1` to `6`, or `c` | Color the map by use, rent, commute, age, traffic, or the change in rent since your latest works |
| `i`, Enter | Inspect a plot: every bid, and the reasons for its rent |
| `?`, `q` | Help, and quit |

## How the town decides
- **Travel.** A cell of road or bridge takes a minute, and one of footpath two. Carts can't use a
  footpath. Nobody crosses a field or swims.
- **Households** come for open jobs, and bid more the nearer a plot is to work. They like a shop
  nearby, the river and a quiet footpath, and dislike workshops.
- **Shops** bid for the commuters who pass the door, and share them with the other shops on the way.
- **Workshops** need a cart road to the landing. They bid less the longer it is, and the dearer the
  ground around them. They bring most of the jobs, and the river trade makes them boom and slump.
- **Leases** last 10 to 16 years, and then the plot goes back to auction. That's how a house becomes
  a shop. A building that nobody wants stands empty, and in the end falls down.

## What's proved
- **The highest bid wins.** Each plot is sold to the highest of the bids that still stand, and the
  others are kept as its losing bids. A bid stops standing only when its bidder has won another plot.
  Every vacant field is up for auction, and no other cell is. The report of an auction has a line
  for each losing bid.
- **Distance follows routes.** Each time that the route finder gives is that of a real journey over
  the ways, no journey is quicker, and it gives no time only where there's no journey. The town's
  times are never left over from before a way was changed.
- **The population equals arrivals minus departures,** where the population is the people in all of
  the homes.
- **Each household has exactly one home.** No tenant has two plots, and between years nobody is
  waiting for one.
- **Only you change the ways.** A year leaves the land as it was, and a stroke of the pen changes the
  ground of just one cell. Tenants and buildings are only ever on fields.

These cover the calls that return. It isn't proved that the program never panics.

## What's only tested
- Who bids and how much, and that bids, jobs and customers use the route finder's times.
- That arrivals and departures are each the people who really came and went.
- Leases, rents, buildings, the route that's drawn from a tenant, and the rest of the screen and keys.
- The built program, on a valley that's covered in streets, for three centuries.

That each winner is still looking for a plot, and that the plot is still vacant, is checked as they
move in.
