// The lines above and below the map.
import extra/term_ui as ui
import extra/tui { Run, Style }
import ./app { App, Notice }
import ./grid { Cell }
import ./land { Work }
import ./lenses { Mark }
import ./tenants { Use }
import ./tiles { Tile }
import ./town { Town }
import ./trade

const keys: [(Str, Str)] = [
  ("r", "road"),
  ("b", "bridge"),
  ("f", "path"),
  ("x", "erase"),
  ("space", "run"),
  ("c", "color"),
  ("i", "inspect"),
  ("?", "help"),
  ("q", "quit"),
]

const twin_keys: [(Str, Str)] = [
  ("t", "your town"),
  ("[ ]", "year"),
  ("w", "compare"),
  ("?", "help"),
  ("q", "quit"),
]

pub fn header(state: App) {
  place = state.shown_town()
  book = place.register
  clock = if state.is_running { "▶ {state.speed.name}" } else { "paused" }
  runs: List<Run> = [
    Run { text: " {place.year} ", style: Style { reverse: true, bold: true } },
    Run { text: " {clock.pad_end(8)} ", style: Style { color: :cyan } },
    Run { text: "Population {place.population()}", style: Style { bold: true } },
    Run { text: " = {book.arrivals} arrived - {book.departures} left" },
    Run { text: "  Trade {trade.describe(place.trade())}" },
  ]
  ui.row(gap: 1, () => {
    ui.styled_text(runs, wraps: false, width: :fill)
    ui.label(position(state.cursor))
  })
}

// The player counts from 1 at the top left.
fn position(cell: Cell) -> Text { "{grid.column_of(cell) + 1},{grid.row_of(cell) + 1}" }

pub fn legend(state: App) {
  var runs = List<Run>()
  if state.lens is some(lens) {
    year = if lens.compares and state.timeline.twin is some(twin) {
      " of {twin.works_year}"
    } else {
      ""
    }

    runs.push(Run { text: "{lens.title}{year} ", style: Style { bold: true } })
    runs.append(lens.legend().map(run_of))
    if state.measure(state.cursor) is some(reading) {
      runs.push(Run { text: "  here: {reading.describe()}" })
    }
  } else {
    place = state.shown_town()
    for use in Use.all {
      count = place.register.count(use).with_noun(use.name, "{use.name}s")
      runs.extend([run_of(tiles.use_tile(use, 2)), Run { text: " {count}  " }])
    }

    runs.extend([run_of(tiles.empty_tile()), Run { text: " {place.empty_buildings()} empty  " }])
    runs.push(Run { text: place.survey.open_jobs().with_noun("job open", "jobs open") })
  }

  ui.styled_text(runs, wraps: false)
  if state.lens == :minutes_saved { explain_marks() }
}

fn explain_marks() {
  var runs = List<Run>()
  for mark in Mark.all {
    runs.extend([run_of(mark.tile()), Run { text: " {mark.label}: {mark.meaning}  " }])
  }

  ui.styled_text(runs, wraps: false)
}

fn run_of(shown: Tile) -> Run { Run { text: shown.text, style: shown.style } }

// The twin has no use for the pens, so its banner takes their place.
pub fn key_line(state: App) {
  var runs = List<Run>()
  if state.is_twin_shown and state.timeline.twin is some(twin) {
    style = Style { color: :magenta, bold: true, reverse: true }
    runs.push(Run { text: " Without the works of {twin.works_year} ", style })
  }

  for (key, action) in if state.is_twin_shown { twin_keys } else { keys } {
    if not runs.is_empty() { runs.push(Run { text: "  " }) }
    runs.push(Run { text: key, style: Style { color: :cyan, bold: true } })
    runs.push(Run { text: " {action}" })
  }

  ui.styled_text(runs, wraps: false)
}

// There's room for one hint, so the more fleeting outranks the more lasting.
pub fn hint(state: App) -> Text {
  // It's over in a moment, and until then the screen shows other works than a notice would name.
  if wait_for_twin(state) is some(text) { return text }

  // The next key clears it, and nothing else answers the last one.
  if state.notice is some(notice) { return notice_text(notice) }

  // It lasts until the pen is lifted, and she has no need of advice or news while she draws.
  if pen_hint(state) is some(text) { return text }

  // There's little news until she has a way and has run a year.
  first_step(state) else news(state.shown_town())
}

// She's told only if the screen shows the twin, or colors her town by it.
fn wait_for_twin(state: App) -> Text? {
  is_twin_in_sight = state.is_twin_shown or state.lens?.compares == true
  if not is_twin_in_sight or not state.timeline.is_twin_behind() { return none }
  "Growing the twin for {try state.timeline.chosen}…"
}

fn notice_text(notice: Notice) -> Text {
  match notice {
    :no_works => "No works to compare yet."
    :not_her_town => "Press t to return to your town."
    :chosen(year) => "The works of {year} are chosen. Press t to see the town without them."
    :taken_back(cell) => "Took back the stroke at {position(cell)}."
    :no_strokes => "Nothing to take back this year."
  }
}

// Says what has stopped the pen, or else how to use it.
fn pen_hint(state: App) -> Text? {
  work = try state.pen
  match state.obstacle() {
    some(:occupied(tenant)) =>
      "{tenant.name()} is in the way. Enter turns them out and clears the plot."
    some(:refused(:needs_bridge)) => "Press b to bridge the river."
    some(:refused(_)) => "A bridge has to stand in the river."
    none => "Move to {verb(work)}. Esc lifts the pen. Undo with u."
  }
}

// A road comes before the years, but she can't lay one in the twin.
fn first_step(state: App) -> Text? {
  if not state.is_twin_shown and not state.has_laid_ways() {
    return "Press r, and lay a road from the landing with the arrow keys."
  }

  if state.timeline.town.year == town.first_year {
    "Press Space to let the years run."
  } else {
    none
  }
}

fn news(place: Town) -> Text {
  built = place.buildings.count(building => building?.built == place.year)
  changed = place.buildings.count(building => building?.former_use?.replaced == place.year)
  emptied = place.buildings.count(building => building?.empty_since == place.year)
  "This year: {built} built, {changed} changed use, {emptied} emptied."
}

table verb(work: Work) -> Str {
  :road     => "lay a road"
  :bridge   => "lay a bridge"
  :footpath => "lay a footpath"
  :removal  => "take up roads, bridges and footpaths"
}
