# Reviews

## 2027-01-07, at f5486a4
I found no bug. Keys below are for the built program, with seed 1.

### What I tried
- 12,000 random keys over 80 seeds at 80 by 24, the smallest and largest seeds among them. Nothing
  panicked or was cut short, and the header always added up.
- Turning out tenants along both sides of a street, choosing other works and taking it all back.
  The map, colorings, `w` and the twin matched a game without the strokes, and still did 20 years on.
- Enter in the inspector with the pen down on a home, `u` while the years run, Esc hard against the
  next key, pasted text, unknown keys, bad seeds and no terminal.
- Resizing from 1 by 1 to 300 by 100, with each dialog open. A valley full of streets for 300 years,
  and a single street for 8,300.

### For the owner to decide
The tickets or NOTES.md allow each of these, but they could hurt a player.

1. **Holding `[` can freeze the screen for minutes.** README.md says that choosing works takes a few
   seconds, and that's paid for each year that she passes on the way. Lay the streets of
   test/run.stet, and press `LLJJ`, and then `rrnnnnnxxnnnnn` 30 times. That grows to 2100 in 4 s,
   with works in 60 years. Going back to those of 1800 takes 59 presses of `[`. Typed together, they
   took 102 s, with no change on the screen until the end. Ctrl-C waits its turn too: 18 s behind ten
   presses. Should the years that she only passes through be free?
2. **A footpath that crosses a road has a hole in the twin without that road.** Crossing it changes
   no ground, so it isn't a stroke. `HrrnLfh`, Enter, `HHdd[t` lays one cell of road at 15,13 in
   1800, and a footpath through it in 1801. Without the works of 1800, 15,13 is a field, and 9,13 has
   "No route from the landing". A game that draws the same footpath and no road (`nfh`, Enter, `HHdd`)
   reaches it in 22 minutes, against her 21. So the road gets the credit for opening everything beyond
   it, when it saved one minute. Should the twin get the whole line that she drew?
3. **A town is easy to lose, and nothing is saved.** Ctrl-C ends the game without asking. So does a
   doubled `q`, since the second one answers "Quit?": try `rHHHddqq`.

### What's called proved
README.md said more than the claims about the yearly rent. In a scratch copy, I had
`Market.reappraise` charge every sitting workshop for a haul of one minute, whether or not it had a
cart road. The tests caught that, but `stet prove` passed. Routes and hauls are proved for bids. For
a sitting tenant, only a household's walk to its job is. README.md now says so.
