// What the screen shows, and what each key does.
import extra/term_ui as ui
import extra/tui { Key, Style }
import ./app { App }
import ./dialogs
import ./grid { Direction }
import ./land { Work }
import ./lenses { Lens }
import ./map_view
import ./pauses
import ./sidebar
import ./status

// How many cells a capital letter, or Shift and an arrow, moves the cursor.
const stride = 5

table Move | direction: Direction | arrow: Key | letter: Char | capital: Char {
  up       | :north               | :up        | 'k'          | 'K'
  right    | :east                | :right     | 'l'          | 'L'
  down     | :south               | :down      | 'j'          | 'J'
  left     | :west                | :left      | 'h'          | 'H'
}

// This runs again after every key or timer, so it changes the state only inside a handler, such as
// `if ui.is_pressed(…)`.
pub fn show(edit state: App) {
  pauses.watch(edit state)
  status.header(state)
  map_and_sidebar(state)
  status.legend(state)
  ui.label(status.hint(state), style: Style { color: :yellow })
  status.key_line(state)
  cursor_keys(edit state)
  pen_keys(edit state)
  time_keys(edit state)
  lens_keys(edit state)
  twin_keys(edit state)
  if ui.is_pressed(:char('q')) {
    if state.has_town_to_lose() { state.dialog = :quit } else { ui.quit() }
  }

  if ui.is_pressed(:char('?')) { state.dialog = :help }
  if ui.is_pressed(:char('i')) { state.dialog = :inspection }
  dialogs.show(edit state)
}

// The map gives up columns to the sidebar, but never more than half of the screen.
fn map_and_sidebar(state: App) {
  ui.with_size((columns, _) => {
    spare = max(columns - sidebar.width, columns / 2)
    cell_width = map_view.cell_width(state)
    map_width = min(spare / cell_width, grid.columns) * cell_width
    ui.row(height: :fill, gap: 1, () => {
      ui.canvas(width: :fixed(map_width), (edit frame) => map_view.draw(edit frame, state))
      sidebar.show(state)
    })
  })
}

fn cursor_keys(edit state: App) {
  for move in Move.all {
    if ui.is_pressed(move.arrow) or ui.is_pressed(:char(move.letter)) {
      state.move(move.direction, 1)
    }

    if ui.is_pressed(move.arrow, mods: :shift) or ui.is_pressed(:char(move.capital)) {
      state.move(move.direction, stride)
    }
  }
}

table pen_key(work: Work) -> Char {
  :road     => 'r'
  :bridge   => 'b'
  :footpath => 'f'
  :removal  => 'x'
}

fn pen_keys(edit state: App) {
  for work in Work.all {
    if ui.is_pressed(:char(pen_key(work))) { state.toggle_pen(work) }
  }

  if ui.is_pressed(:char('u')) { state.take_back() }
  if ui.is_pressed(:escape) { state.lift_pen() }
  if ui.is_pressed(:enter) {
    if state.pen is none { state.dialog = :inspection } else { state.clear_plot() }
  }
}

fn time_keys(edit state: App) {
  if state.is_running and state.dialog is none and ui.every("year", state.speed.year_length) {
    state.run_years(1)
  }

  if ui.is_pressed(:char(' ')) { state.toggle_running() }
  if ui.is_pressed(:char('n')) { state.run_years(1) }
  if ui.is_pressed(:char('d')) { state.run_years(10) }
  if ui.is_pressed(:char('+')) or ui.is_pressed(:char('=')) { state.speed = state.speed.faster }
  if ui.is_pressed(:char('-')) { state.speed = state.speed.slower }
}

fn lens_keys(edit state: App) {
  if ui.is_pressed(:char('c')) { state.lens = lenses.next(state.lens) }
  if ui.is_pressed(:char('1')) { state.lens = none }
  for at, lens in Lens.all {
    if ui.is_pressed(:char(Char(u8('2' + at)))) { state.lens = lens }
  }
}

fn twin_keys(edit state: App) {
  if ui.is_pressed(:char('t')) { state.switch_towns() }
  if ui.is_pressed(:char('w')) { state.open_comparison() }
  if ui.is_pressed(:char('[')) { state.step_works(:earlier) }
  if ui.is_pressed(:char(']')) { state.step_works(:later) }
}
