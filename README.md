# A Town That Builds Itself

This is a full-screen terminal game about how roads shape a town, made for a student of geography.
You start with a river, a landing and empty fields, and you lay only roads, bridges and footpaths.
Households, shops and workshops bid for the plots, and a town grows around the travel times that you
made. You can then compare it with the town that would have grown without one of your roads.

## Running it
Build the game with the Stet toolchain, and then run it. It fits a terminal of 80 by 24.

    stet build
    tmp/main        # a new valley
    tmp/main 1      # the valley of seed 1

A seed is a whole number from 0 to 4294967295, and the same seed and keys grow the same town. Nothing
is saved. The whole valley fits at 114 by 28, or at 154 by 29 when the map has numbers on it. On a
smaller screen, an arrow marks each side of the map that has more. The cursor's column and row are at
the top right.

## A first town
Run `tmp/main 1`. The cursor is on the landing, at 20,13.

1. Press `r` to put down the pen for a road, and then the left arrow ten times. A road now runs west
   to 10,13.
2. Press `d` twice to run two decades. It's 1820, and buildings line the road. The top line says
   "Population 62 = 107 arrived - 45 left", and below the map you have 15 homes, 2 shops and 5
   workshops.
3. Press the down arrow. The sidebar shows the Frost household, which won this plot in 1815 with a bid
   of £44. The Gale household lost with £37.
4. Press `2` to color the map by rent. This plot's is now £39.
5. Press `w` to see what your road did. The town has 62 people with it, and would have 9 without it.
6. Press Esc to close that, and then `q` and `y` to quit.

## The keys
| Key | What it does |
|-|-|
| arrows, `h` `j` `k` `l` | Move the cursor, five cells at a time with Shift |
| `r`, `b`, `f`, `x` | Put down the pen for a road, a bridge, a footpath or erasing. It works on each cell that you move to |
| Esc | Lift the pen |
| `u` | Take back this year's latest stroke of the pen. Press it again for the one before |
| Space, `+`, `-` | Run or pause the years, and set the speed |
| `n`, `d` | Run one year, or a decade |
| `1` to `7`, or `c` | Color the map by use, rent, commute, age or traffic, or by the rent added or the minutes saved by the chosen works |
| `[`, `]` | Choose the works of an earlier or a later year |
| `t` | Switch between your town and its twin, which never had the chosen works |
| `w` | Show what the chosen works did, in figures |
| `i`, Enter | Inspect a plot, with every bid and the reasons for its rent |
| `?`, `q` | Show the help, or quit |

## How the town decides
- A cell of road or bridge takes a minute to **travel**, and one of footpath takes two. Carts can't use
  a footpath. Nobody crosses a field or swims.
- **Households** come for open jobs, and bid more the nearer a plot is to work. They like a shop
  nearby, the river and a quiet footpath, and dislike workshops.
- **Shops** bid for the commuters who pass the door, and share them with the other shops on the way.
- **Workshops** need a cart road to the landing. They bid less the longer it is, and the dearer the
  ground around them. They bring most of the jobs, and the river trade makes them boom and slump.
- **Leases** last 10 to 16 years, and then the plot goes back to auction. That's how a house becomes
  a shop. A building that nobody wants stands empty, and falls down after 15 years.

## What a road did
A *stroke* is a use of the pen that changes one cell, and a year's *works* are its strokes. One year's
works are chosen, and any stroke chooses the latest. A *twin* town grows from the same seed with all
of your works but those, and the years run in both towns.

`t` shows the twin, which you can inspect and color but not change. Coloring 6 is your rent minus the
twin's, where a plot with no tenant counts as £8. Coloring 7 is the minutes saved on foot from the
landing, with `**` where the works opened a route and `XX` where they cut one off. `w` sets the two
towns' figures side by side. Works also change who happens to come, so small differences are partly
luck.

Choosing other works grows the twin again, which takes a few seconds in a large town that's centuries
old. You can hold `[` or `]` down, and wait only for the year that you stop at.

The twin gets the whole line that you drew, even where the pen only *passed* over a cell that needed no
change in your town. So a street that crosses the chosen road is unbroken in the twin. That has a
limit: if you retrace a chosen road with the pen down, in a year with other works, the twin gets that
road then. Lift the pen to avoid it. In a year with no strokes, passes don't count.

## Taking back a slip
`u` takes back one stroke, so a move with Shift may need five. It lifts the pen and goes to that cell,
which gets back its ground, and any building or tenant that the stroke cleared. The passes since that
stroke go with it. It doesn't reach an earlier year, and there's no redo.

If the year has other strokes, its works are then chosen. If not, you're back to the works that you
were comparing before its first stroke.

## What's proved
`stet prove` proves these rules for every game. The first five hold in the twin too.

- Each vacant field goes to its highest bidder who hasn't won another plot. Its report lists every
  bid once, as won, lost or withdrawn, and no bid is made up.
- Each travel time is that of the quickest journey over the ways as they are now. Nobody bids without
  a route from the landing, and bids allow for each minute of a commute or a haul.
- A household bids from its job or from an open one, and never for the plot of that job.
- Each year of a lease, the rent is reset to what the plot is worth to its tenant. No rent is less
  than the £8 that a field earns.
- The population equals arrivals minus departures, and each household has exactly one home.
- Only you change the ways, and tenants and buildings are only ever on fields. Putting the pen down
  or moving it turns nobody out, and passes, looking and comparing never change your town.
- The twin is exactly the town that your other works would have grown, however you came to choose
  the works that it lacks.
- Taking a stroke back leaves your town exactly as it was before that stroke, and never reaches an
  earlier year.

The proofs cover the calls that return, so it isn't proved that the program never panics. Three rules
are checked as it runs: no plot is auctioned twice at once, each winner is still looking for a plot,
and that plot is still vacant.

## What's only tested
`stet test --scripts` tests the rest, much of it against slow, plain models.

- What each key does and what the screen shows are only tested. That includes which moves are passes,
  which year `[` and `]` choose, when the twin is grown, and the figures that compare the towns.
- So is what a plot is worth, apart from the charges for travel in a bid and for the commute in a
  household's rent. A sitting workshop's charge for its haul isn't proved, and nor is it that a tenant
  gives up a plot that's cut off from the landing.
- So are who comes to town and who retires, who has which job and which are open, who wins a tie, the
  minutes that a cell takes, the traffic, and when buildings rise and fall.
- Two scripts play the built program for three centuries in a valley that's covered in streets, and
  one of them times runs of `[` and `]`.

NOTES.md has the finer rules, and AGENTS.md says where things are in the code.
