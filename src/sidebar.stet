// The panel beside the map, which describes the cell under the cursor.
import extra/term_ui as ui
import extra/tui { Run, Style }
import ./app { App }
import ./report

pub const width = 34

pub fn show(state: App) {
  ui.with_size((_, rows) => {
    var lines = report.facts(state.town, state.cursor)
    if state.town.register.tenancies[state.cursor] is some(held) {
      lines.push(Run { text: "" })
      lines.append(report.auction_lines(held.sale.value, held.since))
    }

    if lines.size > rows and rows > 0 {
      hidden = lines.size - rows + 1
      lines.truncate(rows - 1)
      lines.push(Run { text: "… and {hidden} more", style: Style { dim: true } })
    }

    for line in lines { ui.label(line.text, style: line.style) }
  })
}
