// The clock, and what the header, the legend and the news say of each year.
import ../grid
import ../model
import ../sketch { every_cell }
import ../tenants { Use }
import ./game { Game, escape }

test "Space runs the years and pauses them, and + makes them shorter" {
  var game = Game()
  expect game.wait(5s).contains(" 1800  paused")
  game.press(" ")
  expect game.wait(600ms).contains(" 1801  ▶ normal")
  game.press("+")
  expect game.wait(150ms).contains(" 1802  ▶ fast")
  game.press(" ")
  expect game.wait(5s).contains(" 1802  paused")
}

test "- slows the years and = speeds them up, as far as slow and fast" {
  var game = Game()
  expect game.press(" -").contains("▶ slow")
  expect game.wait(600ms).contains(" 1801 ")  // The year that had begun isn't made longer.
  expect game.wait(1499ms).contains(" 1801 ") and game.wait(1ms).contains(" 1802 ")
  for (key, speed) in [("-", "slow"), ("=", "normal"), ("=", "fast"), ("+", "fast")] {
    expect game.press(key).contains("▶ {speed}")
  }
}

test "putting a pen down stops the clock" {
  var game = Game()
  game.press(" r")
  expect game.wait(5s).contains(" 1800  paused")
}

test "the years wait while a dialog is open, and its keys don't reach the town" {
  var game = Game()
  game.press("rh {each("i", "?", "q", "w")}")
  land = copy game.town().land
  expect game.wait(5s).contains(" 1800 ")
  expect game.press("drh").contains(" 1800 ") and game.town().land == land
  game.press(escape)
  expect game.wait(600ms).contains(" 1801 ")
}

test "a decade fills a street, and the header adds up" {
  var game = Game()
  screen = game.press("rHHHdd")
  book = game.town().register
  for mark in ["⌂", "£", "¤"] {
    expect screen.lines()[1..=grid.rows]
      .any(line => line.contains("{mark}▄") or line.contains("{mark}▆"))
  }

  expect book.departures > 0
  expect screen.contains(
    "Population {book.arrivals - book.departures} = {book.arrivals} arrived - {book.departures} left"
  )
}

test "the header says when trade is brisk, and when it's slack" {
  var game = Game(), later = Game()
  expect game.press("rHHdLL").lines()[0].contains("Trade brisk")
  expect later.press("rHHdddd").contains("Population 62 = 129 arrived - 67 left  Trade slack")
}

test "a town that's cut in two keeps only as many households as have a job to bid from" {
  var game = Game()
  screen = game.press("rHHHLLLjjjjddkkkkhhhhxxn")
  expect screen.contains(" 1821 ") and screen.contains("Population 43 = 160 arrived - 117 left")
}

test "the legend and the news count what the town has, and what this year changed" {
  var game = Game(), changes = 0
  expect game.press("rHHddd").contains(" 1830 ")
  game.press("llx")
  for _ in 0..20 {
    before = copy game.town().buildings
    screen = game.press("n")
    (book, after) = (game.town().register, game.town().buildings)
    plots = every_cell()
    for use in Use.all {
      expect screen.contains(" {plots.count(plot => book.has(plot, use))} {use.name}")
    }

    empty = plots.count(plot => after[plot] is not none and book.tenant(plot) is none)
    changed = plots.count(
      plot => before[plot] is some(was) and after[plot] is some(now) and was.use != now.use
    )
    expect screen.contains(" {empty} empty  {game.town().survey.open_jobs()} job")
    expect screen.contains(" {changed} changed use")
    changes += changed
  }

  expect changes > 0
}

test "the legend leaves out the open jobs that are cut off, and counts the rest" {
  (keys, jobs) = each(("rHHHLLLjjjdddkxxkkHHHh", 0), ("rHHnLlllxxhhk", 16))
  var game = Game()
  expect game.press(keys).contains(" {jobs} jobs open")
}

test "wherever a street is cut or narrowed, the legend counts the jobs that a newcomer can walk to" (
  years: u8,
  strokes: [(u8, Bool); 8],
) {
  var game = Game()
  game.press("rHHH{"n".repeat(10 + years % 30)}")
  for (west, is_mended) in strokes {
    game.go_to(game.town().land.landing - 1 - west % 12)
    screen = game.press(if is_mended { "xf" } else { "x" })
    place = game.town()
    var open = 0
    for cell, _ in model.walks(place.land, place.land.landing) {
      jobs = if cell == place.land.landing {
        8
      } else {
        place.register.tenant(cell)?.use().jobs else 0
      }

      open += jobs - place.survey.commutes.count(daily => daily?.workplace == cell)
    }

    expect screen.contains(" empty  {open.with_noun("job open", "jobs open")}")
  }
}

test "the year's news counts the buildings that rose and emptied" {
  var game = Game()
  expect game.press("rHHn").contains("This year: 9 built, 0 changed use, 0 emptied.")

  // Taking up the road beside the landing cuts off eight buildings.
  expect game.press("Lllllxn").contains("0 changed use, 8 emptied.")
}

test "the year's news counts an empty building that's taken for another use" {
  var game = Game()
  expect game.press("rHHdLxdr\rnhhhhk").contains("A home until 1811")
  expect game.press("").contains("2 changed use")
}
