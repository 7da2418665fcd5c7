// The panel beside the map, which describes the cell under the cursor.
import extra/term_ui as ui
import extra/tui { Run, Style }
import ./app { App }
import ./report

pub const width = 34

pub fn show(state: App) {
  ui.with_size((_, rows) => {
    var lines = report.summary(state.shown_town(), state.cursor)
    if lines.size > rows and rows > 0 {
      hidden = lines.size - rows + 1
      lines.truncate(rows - 1)
      lines.push(Run { text: "… and {hidden} more: press i", style: Style { dim: true } })
    }

    for line in lines { ui.label(line.text, style: line.style) }
  })
}
