// Ends the two things that last until the next key, or until the keys have paused for a while: a
// notice, and a run of [ and ].
import extra/term_ui as ui
import extra/tui { Event }
import ./app { App }

// A notice hides the news for this long at most, while the years run.
const notice_time = 3s

// A run of [ and ] is over after this long with no key. A held key repeats sooner.
const end_of_run = 100ms

// Call this before anything else handles keys.
pub fn watch(edit state: App) {
  ui.with_state("pauses", "keys pressed", u64(0), read_count, write_count, (edit keys_pressed) => {
    ui.intercept_keys(event => {
      keys_pressed += 1
      before_key(edit state, event)
      false
    })

    // Each key makes this a new component, so both of its timers start again.
    ui.component("after key {keys_pressed}", () => while_paused(edit state))
  })
}

// She waits only for the works that she stops at. Another key ends the run, and so acts on their
// twin, but Ctrl-C doesn't wait for it.
fn before_key(edit state: App, event: Event) {
  state.notice = none
  if event is not :key(:char('[' | ']'), :plain) | :key(_, :ctrl) { state.grow_twin() }
}

// A notice's time doesn't begin until the twin has grown.
fn while_paused(edit state: App) {
  if state.timeline.is_twin_behind() {
    if ui.after("run", end_of_run) { state.grow_twin() }
  } else if state.notice is not none and state.is_running and ui.after("notice", notice_time) {
    state.notice = none
  }
}

// A component keeps its state as bytes.
fn read_count(kept: [u8]) -> u64? { kept.le64(0) }
fn write_count(count: u64, edit kept: List<u8>) { kept.put_le64(count) }
