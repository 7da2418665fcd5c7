// What it means for the towns to be in step, and what each change does to a timeline.
part of timeline

// Her town is the one that all of the events grow, and the twin lacks just the works that it names.
spec fn are_grown(hers: Town, twin: Box<Twin>?, events: [Event]) -> Bool {
  identical(some(hers), history.her_town_after(hers.seed, events))
    and is_twin(twin, hers.seed, events)
}

spec fn is_twin(twin: Box<Twin>?, seed: Int, events: [Event]) -> Bool {
  if twin is some(other) {
    identical(some(other.town), history.twin_after(seed, events, other.works_year))
  }
}

pub spec fn Timeline.chosen_before_strokes(self) -> Int? {
  if @undos.is_empty() { @chosen } else { @earlier_twin?.works_year }
}

// Her town is as it was, and so is the record of what she has done.
pub spec fn is_untouched(before: Timeline, after: Timeline) -> Bool {
  identical(after.town, before.town) and after.events == before.events
}

// It's a stroke just if it changes the ground, and any stroke chooses the latest works. Otherwise
// it's a pass, which changes neither her town nor the choice.
pub spec fn is_laid(before: Timeline, after: Timeline, cell: Cell, work: Work) -> Bool {
  year = after.town.year
  if after.town.land.grounds[cell] == before.town.land.grounds[cell] {
    after.events == before.events + [Event.pass(year, cell, work)]
      and identical(after.town, before.town)
      and after.chosen == before.chosen
  } else {
    after.events == before.events + [Event.stroke(year, cell, work)]
      and after.chosen == year
      and after.twin?.works_year == after.chosen
  }
}

// The cell of the latest stroke, if that was made this year.
pub spec fn Timeline.cell_to_take_back(self) -> Cell? {
  at = try history.latest_stroke(@events)
  if @events[at] is :stroke(year, cell, _) and year == @town.year { cell } else { none }
}

// The latest stroke leaves the record, so both towns are as if it had never been made.
pub spec fn is_taken_back(before: Timeline, after: Timeline) -> Bool {
  history.latest_stroke(before.events) is some(at)
    and before.events[at] is :stroke(year, cell, _)
    and after.events == before.events[..at]
    and land.differ_just_at(after.town.land, before.town.land, cell)
    and after.twin?.works_year == after.chosen
    and after.chosen
      == if history.has_works(after.events, year) {
        some(year)
      } else {
        before.earlier_twin?.works_year
      }
}

// The past is never rewritten.
pub spec fn keeps_earlier_years(before: Timeline, after: Timeline) -> Bool {
  after.town.year == before.town.year and every at, event in before.events {
    (event is :stroke(year, _, _) | :pass(year, _, _) and year == after.town.year)
      or after.events.get(at) == some(event)
  }
}

// Nothing has changed but which works are chosen.
pub spec fn is_rechosen(before: Timeline, after: Timeline) -> Bool {
  identical(after, Timeline { ..before, chosen: after.chosen })
}

// The twin is that of the chosen works, and nothing else has changed.
pub spec fn is_caught_up(before: Timeline, after: Timeline) -> Bool {
  after.twin?.works_year == after.chosen
    and identical(after, Timeline { ..before, twin: after.twin })
}

// So many years have passed, which left the land and the choice of works alone.
pub spec fn is_older(before: Timeline, after: Timeline, years: Size) -> Bool {
  after.town.land == before.town.land
    and after.events == before.events + List.filled(years, Event.new_year)
    and after.twin?.works_year == before.twin?.works_year
    and after.chosen == before.chosen
}
