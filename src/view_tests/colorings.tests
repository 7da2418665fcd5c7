// The colorings, of which 6 and 7 compare her town with the twin.
import extra/term_ui as ui
import ../grid
import ../lenses { Reading }
import ./game { Game, short_cut, two_works, useless_road }

test "the map can be colored by rent, commute, age and traffic" {
  var game = Game()
  game.press("rHHnnnllllllj")
  (place, home) = (copy game.town(), game.state.cursor)
  rent = place.register.tenancies[home]?.rent else panic("it's vacant")
  minutes = place.survey.commutes[home]?.minutes else panic("it has no commute")
  built = place.buildings[home]?.built else panic("it has no building")
  for (key, title, value) in [
    ("2", "Rent, £", rent),
    ("3", "Commute,", minutes),
    ("4", "Age,", 1803 - built),
  ] {
    screen = game.press(key)
    expect screen.contains(title) and screen.contains("here: {value}")
    expect ui.highlighted_text(game.frame()).lines().last() == "{value}"
  }

  expect game.press("ck").contains("here: {place.survey.traffic[home - grid.columns]}")
  expect game.press("1").contains("homes")
}

test "the map's numbers have a space between them, and its ways have no gaps" {
  var game = Game((80, 24))
  screen = game.press("{two_works}HHH2")
  expect screen.contains(" 54 45 41 38 ") and screen.contains("━━━◆◆◆═════════━━━")
}

test "c goes from coloring 6 to 7, and then back to use" {
  var game = Game()
  expect game.press("6c").contains("Minutes saved") and game.press("c").contains("0 homes")
}

test "with no works yet, a coloring that compares measures nothing" {
  var game = Game()
  expect not game.press(each("d6", "d7")).contains("works of")
  expect game.town().population() > 0 and game.readings().is_empty()
}

test "coloring 6 is her rent minus the twin's, whichever town is shown" {
  var game = Game((80, 24))
  expect game.press("{two_works}6{each("", "t")}").contains("Rent added by works of 1820")
  expect game.reading_at(20, 14) == "138" and game.reading_at(17, 12) == "-42"
  expect game.reading_at(23, 12) == "46" and game.reading_at(9, 14) == "0"
  expect game.reading_at(10, 13) is none
}

test "a number that doesn't fit on the map is drawn as its sign, and the legend gives it whole" {
  (column, row, drawn, whole) = each((17, 12, "--", "-42"), (20, 14, "++", "138"))
  var game = Game()
  game.press("{two_works}6")
  expect game.reading_at(column, row) == whole
  expect ui.highlighted_text(game.frame()).lines().last() == drawn
}

test "coloring 6 compares rents with those of a game that never had the latest works" {
  var game = Game(), other = Game()
  expect game.press("rHHnn6").contains("Rent added by works of 1800")

  // A pen that lays nothing isn't a work.
  expect game.press("rlr").contains("works of 1800")
  expect game.press("rHnnn").contains("works of 1802")
  other.press("rHHnnnnn")
  for plot, now in game.town().register.tenancies {
    expected = match (other.town().register.tenancies[plot]?.rent, now?.rent) {
      (some(without), some(rent)) => some(rent - without)
      (none, some(rent)) => some(rent - 8)
      (some(without), none) => some(8 - without)
      (none, none) => none
    }

    expect game.state.measure(plot) == expected.map(pounds => Reading.number(pounds))
  }
}

test "the latest works are all that was laid in one year, even if it turned someone out" {
  var game = Game()
  game.press("rHHnnlllll")
  (home, before) = (game.state.cursor + grid.columns, copy game.town().register.tenancies)
  rent = before[home]?.rent else panic("it's vacant")
  game.press("rj\rj6")
  expect game.ground_at(15, 15) == :road and game.state.measure(home) == :number(8 - rent)
}

test "a useless road adds nothing to any rent" {
  var game = Game()
  game.press("{useless_road}6")
  expect game.readings() == List.filled(32, Reading.number(0))
}

test "coloring 7 is the minutes saved from the landing, whichever town is shown" {
  var game = Game((80, 24))
  expect game.press("{short_cut}7{each("", "t")}").contains("Minutes saved by works of 1801")
  expect game.reading_at(15, 8) == "6" and game.reading_at(12, 8) == "0"
  expect game.reading_at(15, 12) == "-1" and game.reading_at(1, 1) is none
  expect game.reading_at(14, 10) == "opened" and ui.highlighted_text(game.frame()).contains("**")
}

test "coloring 7 marks what the works cut off, and its legend explains both marks" {
  var game = Game((80, 24))
  screen = game.press("rHHHdLLxdd7{each("", "t")}")
  expect screen.contains("** opened: a route only with the works")
  expect screen.contains("XX cut off: a route only without them")
  expect game.reading_at(10, 13) == "cut off" and ui.highlighted_text(game.frame()).contains("XX")
}
