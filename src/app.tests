// Plays drawn games, and compares both towns with a plain model that's written from README.md and
// NOTES.md.
import random
import ./land { Ground, Land }
import ./model

type Action = walk(Direction) | pen(Work) | enter | year | step(Toward) | pause | switch | undo

// Games stay near the landing, so that one year's works often cross another's.
fn App.act(edit self, action: Action) {
  match action {
    :walk(direction) => if is_near(@timeline.town.land.landing, grid.neighbor(@cursor, direction)) {
      @move(direction, 1)
    }
    :pen(work) => @toggle_pen(work)
    :enter => @clear_plot()
    :year => @run_years(1)
    :step(toward) => @step_works(toward)
    :pause => @grow_twin()
    :switch => @switch_towns()
    :undo => @take_back()
  }
}

fn is_near(landing: Cell, cell: Cell?) -> Bool {
  cell is some(there)
    and (grid.column_of(there) - grid.column_of(landing)).abs() <= 4
    and (grid.row_of(there) - grid.row_of(landing)).abs() <= 1
}

// Returns a dozen short runs of a pen, with up to two years between them. She often chooses other
// works, even with the pen down, and doesn't always wait for their twin. Sometimes she takes
// strokes back, or spends the years looking at the twin.
fn drawn_game(seed: Int) -> List<Action> {
  var rng = random.new(seed), actions = List<Action>()
  pens = [Work.road, :road, :footpath, :bridge, :removal]
  for _ in 0..12 {
    actions.push(:pen(pens[rng.below(pens.size)]))
    direction = Direction.all[rng.below(4)]
    for _ in 0..rng.between(1, 4) {
      actions.push(:walk(direction))
      if rng.chance(0.5) { actions.push(:enter) }
      while rng.chance(0.4) {
        actions.push(:step(if rng.chance(0.7) { :earlier } else { :later }))
        if rng.chance(0.6) { actions.push(:pause) }
      }
    }

    if rng.chance(0.3) {
      for _ in 0..rng.between(1, 4) {
        if rng.chance(0.4) { actions.push(:step(:earlier)) }
        actions.push(:undo)
      }
    }

    visits_twin = rng.chance(0.3)
    if visits_twin {
      actions.extend([:switch, :pen(:road), :walk(direction), :enter, :undo])
    }

    for _ in 0..rng.below(3) { actions.push(:year) }
    if visits_twin { actions.push(:switch) }
  }

  actions
}

// A stroke or a pass.
data Mark { year: Int, cell: Cell, work: Work }

// The model finds a stroke by watching the ground, and not from the app's own record.
fn stroke_between(before: Town, after: Town) -> Mark? {
  for cell, ground in after.land.grounds {
    if ground == before.land.grounds[cell] { continue }
    work = Work.from_name(ground.name) else :removal
    return Mark { year: after.year, cell, work }
  }

  none
}

// It finds a pass by watching the pen. Call this only if the action made no stroke.
fn pass_made(action: Action, was_at: Cell, after: App) -> Mark? {
  work = try after.pen
  has_arrived = action is :pen(_) or after.cursor != was_at
  if not has_arrived or not needs_no_change(work, after.timeline.town.land.grounds[after.cursor]) {
    return none
  }

  Mark { year: after.timeline.town.year, cell: after.cursor, work }
}

table needs_no_change(work: Work, ground: Ground) -> Bool {
  _                    | :landing         => true
  :removal             | :field or :river => true
  :removal             | _                => false
  _                    | :road or :bridge => true
  :footpath or :bridge | :footpath        => true
  _                    | _                => false
}

fn town_from_marks(seed: Int, marks: [Mark], until: Int) -> Town {
  var place = Town(seed, Land(seed))
  loop {
    for mark in marks {
      if mark.year == place.year {
        place.lay(mark.cell, mark.work) catch _ {}
      }
    }

    if place.year == until { return place }
    place.run_year()
  }
}

test "whatever she does, her town has every stroke, and the twin all that she drew in other works" (
  seed: u16,
) {
  var state = App.new(seed), strokes = List<Mark>(), chosen: Int? = none
  var marks = List<Mark>()  // the strokes and the passes

  // Her town, the chosen works and the marks, before each stroke of this year.
  var past = List<(Town, Int?, List<Mark>)>()
  for action in drawn_game(seed) {
    (before, was_at, twin_was) =
      (copy state.timeline.town, state.cursor, state.timeline.twin?.works_year)
    is_looking =
      action is :step(_) | :pause | :switch or (state.is_twin_shown and action is not :year)
    undone = if action is :undo and not is_looking { past.pop() } else { none }
    state.act(action)
    if is_looking or (action is :undo and undone is none) { expect state.timeline.town == before }
    if action is :step(toward) and chosen is some(year) { chosen = stepped(strokes, year, toward) }
    if undone is some((earlier_town, earlier_choice, earlier_marks)) {
      expect state.timeline.town == earlier_town and strokes.pop()?.cell == state.cursor
      chosen = if past.is_empty() { earlier_choice } else { before.year }
      marks = earlier_marks
    } else if stroke_between(before, state.timeline.town) is some(stroke) {
      past.push((before, chosen, marks))
      strokes.push(stroke)
      marks.push(stroke)
      chosen = stroke.year
    } else if pass_made(action, was_at, state) is some(pass) {
      expect state.timeline.town == before
      marks.push(pass)
    }

    if action is :year { past.clear() }
    expect state.timeline.chosen == chosen
    if action is :pause or state.timeline.town.land != before.land {
      expect state.timeline.twin?.works_year == chosen
    }

    if state.timeline.twin?.works_year != twin_was or action is :year or undone is not none {
      check_twin(state, strokes, marks)
    }
  }

  check_twin(state, strokes, marks)
  expect state.timeline.town == town_from_marks(seed, strokes, state.timeline.town.year)
}

fn stepped(strokes: [Mark], chosen: Int, toward: Toward) -> Int {
  years = Set.of(strokes.map(stroke => stroke.year)).keys()
  at = years.find(chosen) else panic("that year has no works")
  years.get(if toward is :earlier { at - 1 } else { at + 1 }) else chosen
}

fn check_twin(state: App, strokes: [Mark], marks: [Mark]) {
  twin = state.timeline.twin else return
  others = marks.filter(
    mark => mark.year != twin.works_year and strokes.any(stroke => stroke.year == mark.year)
  )
  expect twin.town == town_from_marks(state.timeline.town.seed, others, state.timeline.town.year)
}

test "the minutes saved are the model's, whichever works are chosen and town is shown" (seed: u16) {
  var state = App.new(seed)
  for action in drawn_game(seed) { state.act(action) }
  state.lens = :minutes_saved
  hers = model.walks(state.timeline.town.land, state.timeline.town.land.landing)
  for toward in [Toward.later, :earlier, :earlier, :earlier] {
    state.step_works(toward)
    state.grow_twin()
    state.switch_towns()
    twin = state.timeline.twin else return
    without = model.walks(twin.town.land, twin.town.land.landing)
    for cell in 0..grid.cell_count {
      expect match state.measure(cell) {
        some(:number(saved)) => saved == without[cell] - hers[cell]
        some(:marked(:opened)) => hers.has(cell) and not without.has(cell)
        some(:marked(:cut_off)) => without.has(cell) and not hers.has(cell)
        none => not hers.has(cell) and not without.has(cell)
      }
    }
  }
}
