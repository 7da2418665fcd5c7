# Reviews

## 2027-01-07, at f5486a4
I found no bug. Keys below are for the built program, with seed 1.

### What I tried
- 12,000 random keys over 80 seeds at 80 by 24, the smallest and largest seeds among them. Nothing
  panicked or was cut short, and the header always added up.
- Turning out tenants along both sides of a street, choosing other works and taking it all back.
  The map, colorings, `w` and the twin matched a game without the strokes, and still did 20 years on.
- Enter in the inspector with the pen down on a home, `u` while the years run, Esc hard against the
  next key, pasted text, unknown keys, bad seeds and no terminal.
- Resizing from 1 by 1 to 300 by 100, with each dialog open. A valley full of streets for 300 years,
  and a single street for 8,300.

### For the owner to decide
The tickets or NOTES.md allow each of these, but they could hurt a player.

1. **Holding `[` can freeze the screen for minutes.** README.md says that choosing works takes a few
   seconds, and that's paid for each year that she passes on the way. Lay the streets of
   test/run.stet, and press `LLJJ`, and then `rrnnnnnxxnnnnn` 30 times. That grows to 2100 in 4 s,
   with works in 60 years. Going back to those of 1800 takes 59 presses of `[`. Typed together, they
   took 102 s, with no change on the screen until the end. Ctrl-C waits its turn too: 18 s behind ten
   presses. Should the years that she only passes through be free?
2. **A footpath that crosses a road has a hole in the twin without that road.** Crossing it changes
   no ground, so it isn't a stroke. `HrrnLfh`, Enter, `HHdd[t` lays one cell of road at 15,13 in
   1800, and a footpath through it in 1801. Without the works of 1800, 15,13 is a field, and 9,13 has
   "No route from the landing". A game that draws the same footpath and no road (`nfh`, Enter, `HHdd`)
   reaches it in 22 minutes, against her 21. So the road gets the credit for opening everything beyond
   it, when it saved one minute. Should the twin get the whole line that she drew?
3. **A town is easy to lose, and nothing is saved.** Ctrl-C ends the game without asking. So does a
   doubled `q`, since the second one answers "Quit?": try `rHHHddqq`.

### What's called proved
README.md said more than the claims about the yearly rent. In a scratch copy, I had
`Market.reappraise` charge every sitting workshop for a haul of one minute, whether or not it had a
cart road. The tests caught that, but `stet prove` passed. Routes and hauls are proved for bids. For
a sitting tenant, only a household's walk to its job is. README.md now says so.

## 2027-01-07, at 0d8fde8
I found no bug, looking where the review above didn't. Keys are for the built program, with seed 1.

### What I tried
- Reading 72 drawn towns and their twins off the screen, plot by plot, over 24 other seeds. The walks,
  hauls and commutes matched a route finder of my own. The plots added up to the header, the jobs
  filled, `w`, colorings 2, 3, 6 and 7, and the news of what was built and emptied. Each auction had
  its count right, and the highest standing bid won.
- The gaps that README.md names in the yearly rent. Cutting the street at the landing
  (`rHHHdLLLhxxn`) empties it the next year. Making that cell a footpath (`rHHHdLLLhxfn`) ends every
  workshop, and the homes stay.
- Paving over a whole large town in one year, until nobody was left, and taking it all back in 2 s.
  The screen was as before, and 30 years on it matched a game without those strokes.
- The clock at its fastest in a large town, with keys held, behind a dialog, and after the process
  was stopped. Four signals, a closed terminal, and SIGTERM while a twin was growing.
- Other terminals' arrows and function keys, `NO_COLOR`, `TERM=dumb`, opening the inspector on another
  plot after scrolling, and a walk of 178 minutes.

### For the owner to decide
The tickets or NOTES.md allow both, but each could mislead a student.

1. **A household can win its own workplace's plot, by bidding as if the job would still be there.**
   After `rHHHdnnLLLhji`, the Drake household has won 19,14 from Ives's tannery at £51. It bid from a
   job at that tannery, so it allowed nothing for the walk to work, though winning the plot ends that
   job. Its walk is really 2 minutes, to the landing. Allowing for that, it would have bid £47, and
   lost to the Usher household's £49. On one street of 15 cells, over six seeds of a century each,
   26 plots went this way, and in 10 the employer was among the losers. Bids go by the town as it
   stood, but should a household bid for the very plot that its job is on?
2. **The twin's hole, in question 2 above, comes at any crossroads too.** README.md warns only of a
   footpath. `KHrJJrKnLrh`, Enter, `HHdd[` lays a cut-off road down column 15 in 1800, and the main
   street across it in 1801. The twin's street is broken at 15,13, so it has 26 people against her
   112, and `w` credits the side road with +86. A game with that street and no side road (`nrh`, Enter,
   `HHdd`) has 75 people, and reaches 9,13 in the same 11 minutes as hers, where the twin has no route.
