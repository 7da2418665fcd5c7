// The boxes that open over the map. The years wait while one is open.
import extra/term_ui as ui
import extra/tui { Key, Style }
import ./app { App }
import ./report

const muted = Style { dim: true }

pub fn show(edit state: App) {
  open = state.dialog else return
  match open {
    :inspection => inspection(edit state)
  }
}

fn inspection(edit state: App) {
  ui.dialog("inspection", "Inspect", width: :fixed(70), height: :percent(90), () => {
    ui.row(height: :fill, gap: 2, () => {
      lines = report.summary(state.town, state.cursor)
      ui.scroll_list("summary", lines.size, at => ui.label(lines[at].text, style: lines[at].style))
      ui.column(width: :fixed(26), () => {
        for line in report.worth(state.town, state.cursor) {
          ui.label(line.text, style: line.style)
        }
      })
    })

    ui.label("↑↓ scroll  Esc close", style: muted)
    close_on_key(edit state, 'i')
  })
}

// The key that opened a dialog closes it too.
fn close_on_key(edit state: App, opener: Char) {
  for key in [Key.escape, Key.enter, Key.char('q'), Key.char(opener)] {
    if ui.is_pressed(key) { state.dialog = none }
  }
}
