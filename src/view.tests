// A Session runs the view with no terminal.
import ./land { Ground }
import ./view_tests/game {
  Game, arrows_shown, auction_shown, column_shown, escape, position, short_cut, table_shown,
  two_works, useless_road, without_hint,
}

test "t switches to the town without the latest works, and leaves the cursor where it was" {
  var game = Game()
  game.press(two_works)
  hers = game.go_to(position(20, 14))
  expect hers.contains("Tate's pharmacy") and hers.contains("Rent £170,") and hers.contains("═")
  expect not hers.contains("Without the works")

  twin = game.press("t")
  expect twin.contains("Without the works of 1820") and not twin.contains("═")
  expect twin.contains("Population 91 = 180 arrived - 89 left")
  expect twin.contains("Banks's ropewalk") and twin.contains("Rent £32,")
  expect twin.contains("Auction of 1829, 26 bids")
  expect game.press("t") == hers
}

test "the years run in both towns, whichever is shown" {
  var game = Game()
  twin = game.press("{two_works}trn")
  expect twin.contains("Without the works of 1820")
  expect twin.contains("Population 89 = 183 arrived - 94 left")
  expect game.press("t").contains("Population 184 = 292 arrived - 108 left")
}

test "but for its banner, the twin looks just like a game that never had those works" {
  var game = Game(), other = Game()
  game.press("{two_works}t")
  other.press("rHHHLLLddd")
  for cell in [
    position(20, 14),
    position(15, 12),
    position(10, 13),
    position(22, 13),
    position(25, 12),
  ] {
    game.go_to(cell)
    other.go_to(cell)
    for key in "23451iin".chars {
      (twin, plain) = (game.press("{key}"), other.press("{key}"))
      expect twin.lines()[..29] == plain.lines()[..29]
      expect twin.lines()[29].contains("Without the works of 1820")
    }
  }
}

test "in the twin, a pen key only says how to return, and doesn't stop the clock" {
  var game = Game((80, 24))
  game.press("{two_works}t ")
  before = copy game.state
  expect game.press(each("r", "b", "f", "x")).contains("Press t to return to your town.")
  expect not game.press("hjj").contains("Press t")
  expect game.town() == before.town and game.state.twin == before.twin
  expect game.state.is_running
}

test "t lifts the pen" {
  var game = Game()
  game.press("rhthth")
  expect [game.ground_at(19, 13), game.ground_at(18, 13), game.ground_at(17, 13)]
    == [:road, :field, :field]
}

test "the twin has its own news, even if she has taken up every way" {
  var game = Game()
  expect game.press("rhnx{escape}").contains("Press r")
  expect game.press("t").contains("This year: ")
}

test "with no works yet, the keys that compare only say so" {
  var game = Game((80, 24))

  // A pen that lays nothing makes no works.
  before = game.press(each("d", "dr", "drl"))
  after = game.press(each("t", "w", "[", "]"))
  expect after.lines()[22].trim() == "No works to compare yet."
  expect after.lines()[..22] == before.lines()[..22] and game.press("1") == before
}

test "a notice gives way to the news while the years run" {
  var game = Game()
  game.press("rHt r")
  expect game.wait(1s).contains("Press t to return")
  expect game.wait(3s).contains("This year: ")
  expect game.press("r").contains("Press t to return")
  expect game.wait(4s).contains("This year: ")
}

test "a notice that's given again gets its three seconds again" {
  var game = Game()
  game.press("rHt r")
  game.wait(2900ms)
  game.press("b")
  expect game.wait(2s).contains("Press t to return")
}

test "[ and ] go through the years that have works, and any stroke chooses the latest" {
  (keys, year) = each(
    ("[", 1800),
    ("[[", 1800),
    ("]", 1820),
    ("[]]", 1820),
    ("[n", 1800),
    ("[r", 1800),  // There's a road here already, so that's no stroke.
    ("[KKr", 1830),
    ("KKr[", 1820),
    ("KKr[[]", 1820),
    ("KKr[[k", 1830),
    ("KKrx[]", 1830),
  )
  var game = Game()
  expect game.press("{two_works}{keys}t").contains("Without the works of {year}")
}

test "[ says which works it chose, in either town" {
  var game = Game((80, 24))
  expect game.press("{two_works}[").contains("The works of 1800 are chosen.")
  game.press("]t[")
  twin = game.wait(end_of_run)
  expect twin.contains("Without the works of 1800") and twin.contains("Population 99 ")
  expect twin.contains("This year: ") and twin.contains("q quit")
}

test "the twin without the first works is the town of the later ones alone" {
  var game = Game(), other = Game()
  game.press("{two_works}[")
  game.wait(end_of_run)
  other.press("ddbLLLd")
  expect game.twin_town() == other.town()
}

test "in the twin, a later stroke follows the rules for the twin's ground and turns its tenant out" {
  var game = Game()
  expect game.press("rHHHdLLxddtk").contains("Vance household")
  expect game.press("tfj\rn[").contains("Population 61 ")
  twin = game.press("t")
  expect twin.contains(" 1831 ") and twin.contains("Without the works of 1810")
  expect twin.contains("Population 89 = 183 arrived - 94 left")
  expect game.go_to(position(15, 13)).contains(" Road") and game.press("t").contains(" Footpath")
  expect game.press("tk").contains(" Footpath")
}

test "u takes back one stroke each time, lifts the pen and goes to that cell" {
  var game = Game((80, 24))
  expect game.press("rHHu").contains("Took back the stroke at 10,13.")
  expect game.state.cursor == position(10, 13) and game.ground_at(10, 13) == :field
  expect game.road_end() == 11
  game.press("k")
  expect game.ground_at(10, 12) == :field
  game.press("uuuu")
  expect game.state.cursor == position(14, 13) and game.road_end() == 15
  expect game.press("d").contains("Population 50 = 50 arrived - 0 left")
}

test "u gives back the footpath that a road replaced" {
  var game = Game((80, 24))
  expect game.press("fHrlu").contains("8 min on foot from the landing")
  expect game.ground_at(16, 13) == :footpath and game.ground_at(15, 13) == :road
  expect game.press("u").contains("10 min on foot from the landing")
  expect game.ground_at(15, 13) == :footpath
}

test "u gives back a bridge that was taken up, and then the river under it" {
  var game = Game((80, 24))
  game.press("bLhhxu")
  expect game.ground_at(23, 13) == :bridge
  expect game.go_to(position(25, 13)).contains("5 min on foot from the landing")
  game.press("uuu")
  expect [22, 23, 24, 25].map(column => game.ground_at(column, 13))
    == [:bridge, :river, :field, :field]
}

test "a slip that's taken back leaves the town and the comparison as they were" {
  var game = Game((80, 24))
  expect game.press("rHHHdLLxu").contains("Used by 3 commuters") and game.ground_at(15, 13) == :road
  screen = game.press("w")
  expect screen.contains("What the works of 1800 did")
  expect table_shown(screen)[1] == "Population 108 6 +102"
  expect game.press("wdd").contains("Population 91 = 180 arrived - 89 left")
}

test "u chooses this year's works, or if none are left, those that were chosen before them" {
  (keys, year, figures) = each(
    ("uw", 1830, "196 196 0"),
    ("[uw", 1830, "196 196 0"),
    ("uuw", 1800, "196 99 +97"),
    ("uu]]w", 1820, "196 91 +105"),
    ("u[uw", 1800, "196 99 +97"),
    ("u[[uw", 1800, "196 99 +97"),
    ("[luuuw", 1800, "196 99 +97"),
    ("uu]ruw", 1820, "196 91 +105"),  // That's a new first stroke.
  )
  var game = Game((80, 24))
  screen = game.press("{two_works}[KKrl{keys}")
  expect screen.contains("What the works of {year} did")
  expect table_shown(screen)[1] == "Population {figures}"
}

test "u doesn't reach an earlier year" {
  var game = Game((80, 24))
  expect game.press(each("rHnu", "rHnrhuu")).contains("Nothing to take back this year.")
  expect game.road_end() == 15
}

test "with nothing to take back, u leaves the pen down" {
  var game = Game((80, 24))
  expect game.press("ru").contains("Nothing to take back this year.")
  game.press("h")
  expect game.ground_at(19, 13) == :road
}

test "in the twin, u only says how to return" {
  var game = Game((80, 24))
  expect game.press(each("rHtu", "rHntu")).contains("Press t to return to your town.")
  game.press("t")
  expect game.road_end() == 15
}

test "in a dialog, u does nothing" {
  (opens, closes) = each(("w", "w"), ("i", "i"), ("?", "?"), ("q", "n"))
  var game = Game((80, 24))
  before = game.press("rH{opens}")
  expect game.press("u") == before
  expect game.press(closes).contains("Move to lay a road.") and game.road_end() == 15
}

test "once the only stroke is taken back, there are no works to compare" {
  var game = Game((80, 24))
  expect game.press("rhu{each("t", "w")}").contains("No works to compare yet.")
  game.press("7")
  expect game.readings().is_empty()
}

test "u leaves the coloring and the clock alone" {
  var game = Game((80, 24))
  expect game.press("rH7 u").contains("Minutes saved by works of 1800") and game.road_end() == 16
  expect game.wait(600ms).contains(" 1801  ▶ normal")
}

test "u brings back a tenant who was turned out, and the town grows as if they never were" {
  var game = Game(), other = Game()
  game.press("rHHdlrj\r")
  expect game.ground_at(11, 14) == :road
  expect game.press("u1") == other.press("rHHdlj") and other.press("").contains("Auction of")
  expect game.press("dw") == other.press("dw") and game.town() == other.town()
}

// A cut-off road down column 15 in 1800. It's then 1801, with the cursor on 15,13.
const side_road = "KHrJJrKn"

test "the twin gets the whole of a street that crossed the chosen road" {
  var game = Game(), other = Game()
  expect table_shown(game.press("{side_road}Lrh\rHHdd[w"))[1] == "Population 112 76 +36"
  other.press("nrh\rHHdd")
  expect game.twin_town() == other.town()
  expect game.press("wt").contains("Population 76 = 111 arrived - 35 left")
  expect game.go_to(position(15, 13)).contains(" Road")
  expect game.go_to(position(9, 13)).contains("11 min on foot from the landing")
}

test "a footpath that crossed the chosen road is a footpath there in the twin" {
  var game = Game()
  game.press("HrrnLfh\rHHdd[7")
  expect game.ground_at(15, 13) == :road and game.twin_street(15, 15) == [:footpath]
  expect game.reading_at(9, 13) == "1" and game.press("").contains("21 min on foot")
  expect game.press("t").contains("22 min on foot")
}

test "the eraser takes up in the twin what the chosen works had taken up in her town" {
  var game = Game()
  expect game.press("rHrnlxxnhxll[t").contains("Without the works of 1801")
  expect game.twin_street(15, 18) == [:field, :field, :field, :road]
}

test "a pass belongs to its year's works, whether it comes before their first stroke or after" {
  (keys, street) =
    each(("rh[t", [Ground.road, :road, :field]), ("lrr[hrrt", [Ground.field, :road, :road]))
  var game = Game()
  expect game.press("{side_road}{keys}").contains("Without the works of 1800")
  expect game.twin_street(14, 16) == street
}

test "u takes back the passes since the latest stroke, and leaves the earlier ones" {
  (keys, street) = each(
    ("u[t", [Ground.field, :road, :road, :road]),
    ("uu[t", [Ground.field, :field, :field, :road]),
    ("uuut", [Ground.field, :field, :field, :field]),
  )
  var game = Game()
  expect game.press("{side_road}llrhhh{keys}").contains("Without the works of 1800")
  expect game.twin_street(14, 17) == street
}

test "a pass that outlasts its year's only stroke counts again with the next" {
  var game = Game()
  game.press("{side_road}rhu")
  expect game.twin_street(14, 15) == [:field, :field]
  game.press("KKrr[t")
  expect game.twin_street(14, 15) == [:field, :road]
}

test "a road that's retraced counts only in a year that has strokes" {
  var game = Game(), other = Game()
  screen = game.press("rHrnrLn]t")
  expect screen.contains("Without the works of 1800")
  expect screen.contains("Population 6 = 6 arrived - 0 left")
  expect game.twin_town().land == Game().town().land

  expect other.press("rHrnrLrKKHrrn[t").contains("Without the works of 1800")
  expect other.twin_street(15, 19).all(ground => ground is :road)
}

test "a pen that's stopped by a tenant leaves nothing for the twin" {
  var game = Game()
  expect game.press("rHrnKKrrJJLhjr").contains("is in the way")
  game.press("[t")
  expect game.twin_town().land.grounds[position(19, 14)] == :field
}

// Works in each year from 1800 to 1804, every one of which changes the town.
const five_works = "rhhnrhhnrhhnrhhnrhhn"

test "the old twin stays under its own name until a run of [ is over" {
  var game = Game((80, 24))
  (keys, name) = each(("t", "Without the works"), ("6", "Rent added by works"), ("7", "by works"))
  before = game.press("{five_works}{keys}")
  for year in [1803, 1802, 1801] {
    game.press("[")
    screen = game.wait(33ms)
    expect screen.lines()[22].trim() == "Growing the twin for {year}…"
    expect screen.lines()[..22] == before.lines()[..22] and screen.contains("{name} of 1804")
  }

  screen = game.wait(end_of_run)
  expect screen.contains("{name} of 1801") and not screen.contains("Growing")
}

test "neither the years nor Ctrl-C wait for a twin in the middle of a run" {
  var game = Game()
  game.press("{five_works}t+ ")
  for _ in 0..4 {
    game.press("[")
    game.wait(50ms)
  }

  expect game.press("\x03").contains(" 1806 ") and game.state.twin?.works_year == 1804
}

test "a choice's notice has its three seconds once the twin has grown" {
  var game = Game()
  game.press("{five_works}6 [")
  game.wait(end_of_run)
  expect game.wait(2950ms).contains("The works of 1803 are chosen.")
  expect game.wait(100ms).contains("This year: ")
}

test "however quickly keys follow [ and ], they do what they would after a wait" (
  choices: [(u8, u8); 24],
) {
  keys = "[[[[[[]]]]tt67wiunrxfhl\r\x1b".char_list()
  var quick = Game((80, 24)), slow = Game((80, 24))
  var before = quick.press(five_works)
  slow.press(five_works)
  for (choice, gap) in choices {
    key = keys[choice % keys.size]
    slow.press("{key}")
    (screen, settled) = (quick.press("{key}"), slow.wait(1s))
    expect quick.state.chosen == slow.state.twin?.works_year
    if key is '[' | ']' {
      expect without_hint(screen) == without_hint(before)
    } else {
      expect screen == settled
    }

    before = quick.wait(Duration.from_ms(gap / 2))
    expect without_hint(before) == without_hint(screen) or before == settled
  }

  expect quick.wait(1s) == slow.wait(1s) and quick.state.twin == slow.state.twin
}
