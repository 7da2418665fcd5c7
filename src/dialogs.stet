// The boxes that open over the map. The years wait while one is open.
import extra/term_ui as ui
import extra/tui { Key, Style }
import ./app { App }
import ./comparison { Row }
import ./report

const muted = Style { dim: true }

pub fn show(edit state: App) {
  open = state.dialog else return
  match open {
    :inspection => inspection(edit state)
    :comparison => what_works_did(edit state)
    :help => help(edit state)
    :quit => confirm_quit(edit state)
  }
}

fn inspection(edit state: App) {
  ui.dialog("inspection", "Inspect", width: :fixed(70), height: :percent(90), () => {
    ui.row(height: :fill, gap: 2, () => {
      lines = report.summary(state.shown_town(), state.cursor)
      ui.scroll_list("summary", lines.size, at => ui.label(lines[at].text, style: lines[at].style))
      ui.column(width: :fixed(26), () => {
        for line in report.worth(state.shown_town(), state.cursor) {
          ui.label(line.text, style: line.style)
        }
      })
    })

    ui.label("↑↓ scroll  Esc close", style: muted)
    close_on_key(edit state, 'i')
  })
}

const comparison_note = """
  Commutes are in minutes, and rents in £ a year.
  Works also change who happens to come, so small
  differences are partly luck.
  """

fn what_works_did(edit state: App) {
  twin = state.timeline.twin else panic("this dialog opens only if there are works")
  (year, rows) = (twin.works_year, comparison.rows(state.timeline.town, twin.town))
  ui.dialog("comparison", "What the works of {year} did", width: :fixed(52), () => {
    heading = Row { label: "", hers: "With", twin: "Without", difference: "Difference" }
    ui.label(in_columns(heading), style: Style { bold: true })
    for row in rows { ui.label(in_columns(row)) }
    ui.label("")
    ui.text(comparison_note)
    ui.label("")
    ui.label("w or Esc close", style: muted)
    close_on_key(edit state, 'w')
  })
}

fn in_columns(row: Row) -> Text {
  row.label.pad_end(16)
    + row.hers.pad_start(9)
    + row.twin.pad_start(10)
    + row.difference.pad_start(13)
}

// At 80 by 24, one more line would hide the header or the twin's banner.
const help_text = """
  You lay the ways, and newcomers decide the rest. Each vacant plot goes to
  its highest bidder. Households want to be near work, shops want passing
  customers, and workshops want cheap ground near the landing.
  arrows, h j k l   move, or five cells at a time with Shift
  r  road           1 minute a cell, for people and carts
  b  bridge         the same, over the river
  f  footpath       2 minutes a cell, and quiet, since it takes no carts
  x  erase          takes up a way. One that's cut off is drawn in red
  Esc               lifts the pen, which otherwise lays wherever you move
  u                 takes back this year's latest stroke of the pen
  Space             runs or pauses the years, and + and - set the speed
  n, d              run one year, or a decade
  1 to 7, c         color by use, rent, commute, age or traffic, or by the
                    rent added or the minutes saved by the chosen works
  i, Enter          inspect a plot, with its losing and withdrawn bids
  [, ]              choose the works of an earlier or a later year
  t                 switch to the twin town, without those works, and back
  w                 show what those works did, in figures
  """

fn help(edit state: App) {
  ui.dialog("help", "A Town That Builds Itself", width: :fixed(80), () => {
    ui.text(help_text)
    ui.label("The cursor's column and row are at the top right.", style: muted)
    ui.label("This valley's seed is {state.timeline.town.seed}.  Esc closes this.", style: muted)
    close_on_key(edit state, '?')
  })
}

fn confirm_quit(edit state: App) {
  ui.dialog("quit", "Quit?", width: :fixed(40), () => {
    ui.label("The town isn't saved.")
    ui.label("y quit  n or Esc stay", style: muted)
    if ui.is_pressed(:char('y')) { ui.quit() }
    if ui.is_pressed(:char('n')) or ui.is_pressed(:escape) { state.dialog = none }
  })
}

// The key that opened a dialog closes it too.
fn close_on_key(edit state: App, opener: Char) {
  for key in [Key.escape, Key.enter, Key.char('q'), Key.char(opener)] {
    if ui.is_pressed(key) { state.dialog = none }
  }
}
