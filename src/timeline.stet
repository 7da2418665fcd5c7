// Keeps the player's town and its twin in step with all that she has done.
part timeline_proof

import ./grid { Cell }
import ./history { Event, Twin }
import ./land { Land, Work }
import ./town { Town, Undo }

pub type Toward = earlier | later

pub type Timeline {
  pub readonly town: Town,
  pub readonly chosen: Int? = none,  // the year of the chosen works
  // There's none until there are works. It's boxed, since two towns are too much for the stack.
  // After `step_works` it's still the twin of the earlier choice, until `grow_twin`. So whatever
  // shows it has to name it by its own `works_year`.
  pub readonly twin: Box<Twin>? = none,
  events: List<Event> = [],
  undos: List<Undo> = [],  // one for each of this year's strokes
  // The twin from just before this year's first stroke. It's kept because taking that stroke back
  // has to be instant if she has since chosen the same works again.
  earlier_twin: Box<Twin>? = none,
}
  claim are_grown(@town, @twin, @events)
  claim (@chosen is none) == (@twin is none)

  // Each of this year's strokes can be taken back, as far as the twin from before the first.
  claim history.are_strokes_before(@events, @town.year + 1)
  claim history.are_undoable(@town.seed, @events, @town.year, @undos)
  claim if not @undos.is_empty() {
    @chosen is not none
      and is_twin(@earlier_twin, @town.seed, history.before_strokes(@events, @undos.size))
  }

  // The works that were chosen before a year's first stroke are remembered.
  claim every method except [step_works, run_years] {
    @chosen_before_strokes() == (old self).chosen_before_strokes()
  }

pub fn Timeline.new(seed: Int) -> Timeline { Timeline { town: Town(seed, Land(seed)) } }

fn Timeline.has_strokes_this_year(self) -> Bool { not @undos.is_empty() }

// Uses a pen on a cell, and turns out any tenant. The ground mustn't be an obstacle to that pen.
pub fn Timeline.lay(edit self, cell: Cell, work: Work) {
  claim is_laid(old self, self, cell, work)

  if @town.land.needs_no_change(cell, work) {
    @add_pass(cell, work)
  } else {
    @add_stroke(cell, work)
  }
}

fn Timeline.add_pass(edit self, cell: Cell, work: Work) {
  proved require @town.land.needs_no_change(cell, work)

  if @has_strokes_this_year() and edit @twin is some(twin) { twin.lay(@town.year, cell, work) }
  @events.push(:pass(@town.year, cell, work))
  proof history.keeps_twins_past(@town.seed, @events, @twin?.works_year else @town.year)
}

// This year's works are chosen first. The twin then lacks them, so the stroke doesn't touch it.
fn Timeline.add_stroke(edit self, cell: Cell, work: Work) {
  year = @town.year
  if @has_strokes_this_year() {
    @choose_this_year()
  } else {
    @grow_twin()
    @earlier_twin = @twin.take()

    // Until a year's first stroke her town is its own twin, so there's no need to grow one.
    proof history.without_no_works(@town.seed, @events, @events, year)
    @twin = Box.of(Twin { works_year: year, town: @town })
    @chosen = year
  }

  @undos.push(@town.prepare_undo(cell))
  @town.lay(cell, work) catch _ { panic("an obstacle stops the pen before it gets here") }
  @events.push(:stroke(year, cell, work))
  proof history.keeps_twins_past(@town.seed, @events, year)
}

// Takes back the latest stroke of the present year, along with any passes since. Returns its cell,
// or none if this year has no stroke.
pub fn Timeline.take_back(edit self) -> Cell? {
  claim result == (old self).cell_to_take_back()
  claim if result is none { identical(self, old self) } else { is_taken_back(old self, self) }
  claim keeps_earlier_years(old self, self)

  // Growing a town takes seconds, so it's done only to choose other works.
  claim if @twin?.works_year == (old @twin)?.works_year { Town.run_year never called }

  leaves_strokes = @undos.size > 1
  if leaves_strokes { @choose_this_year() }
  undo = try @undos.pop()
  stroke_at = history.latest_stroke(@events) else panic("each undo has its stroke")
  proof history.back_to_stroke(@town.seed, @events, @town.year, old @undos, stroke_at)
  @town.take_back(undo)
  @events.truncate(stroke_at)
  if not leaves_strokes {
    @twin = @earlier_twin.take()
    @chosen = @twin?.works_year
  }

  undo.cell
}

fn Timeline.choose_this_year(edit self) {
  proved require @has_strokes_this_year()

  @chosen = @town.year
  @grow_twin()
}

// Chooses the nearest year that has works, and stops at the ends.
pub fn Timeline.step_works(edit self, toward: Toward) {
  claim is_rechosen(old self, self)

  chosen = @chosen else return
  years = history.stroke_years(@events)
  @chosen = match toward {
    :earlier => years.last_where(year => year < chosen) else chosen
    :later => years.first_where(year => year > chosen) else chosen
  }
}

pub fn Timeline.is_twin_behind(self) -> Bool { @twin?.works_year != @chosen }

// Grows the twin of the chosen works, unless it's there already. That takes seconds in an old town.
pub fn Timeline.grow_twin(edit self) {
  claim is_caught_up(old self, self)

  if @is_twin_behind() and @chosen is some(year) { @twin = Box.of(Twin(@town.seed, @events, year)) }
}

pub fn Timeline.run_years(edit self, count: Size) {
  claim is_older(old self, self, count)

  for done in 0..count {
    invariant @events == old @events + List.filled(done, Event.new_year)
    invariant are_grown(@town, @twin, @events)
    invariant history.are_strokes_before(@events, @town.year + 1)

    @town.run_year()
    if edit @twin is some(twin) { twin.town.run_year() }
    @events.push(:new_year)
    proof history.keeps_twins_past(@town.seed, @events, @twin?.works_year else @town.year)
    @undos.clear()
    @earlier_twin = none
  }
}
