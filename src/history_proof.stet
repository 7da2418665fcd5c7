// Which towns a list of events grows, and what it takes for this year's strokes to be undone.
part of history

pub spec fn has_works(events: [Event], year: Int) -> Bool {
  any event in events { event is :stroke(made, _, _) and made == year }
}

// Her town, as these events grow it from a seed. It's none only if growing it would panic, or if
// one of the passes would have changed it.
pub spec fn her_town_after(seed: Int, events: [Event]) -> Town? {
  last = events.last() else return founded(seed)
  place = try her_town_after(seed, events[..events.size - 1])
  match last {
    :new_year => after_year(place)
    :stroke(_, cell, work) => after_pen(place, cell, work)
    :pass(_, cell, work) => if identical(after_pen(place, cell, work), some(place)) {
      place
    } else {
      none
    }
  }
}

// The town that these events grow, leaving out the works of the year `without`.
pub spec fn twin_after(seed: Int, events: [Event], without: Int) -> Town? {
  twin_partway(seed, events, events, without)
}

// The twin after just `events`, which are the start of `record`. All of that is needed, since a
// pass counts even if its year's first stroke comes after it.
spec fn twin_partway(seed: Int, events: [Event], record: [Event], without: Int) -> Town? {
  last = events.last() else return founded(seed)
  place = try twin_partway(seed, events[..events.size - 1], record, without)
  match last {
    :new_year => after_year(place)
    :stroke(year, cell, work) => if year != without { after_pen(place, cell, work) } else { place }
    :pass(year, cell, work) => if year != without and has_works(record, year) {
      after_pen(place, cell, work)
    } else {
      place
    }
  }
}

// Only the specs use these three. Their results are optional, so that a proof reads a panic as
// none.
fn founded(seed: Int) -> Town? { Town(seed, Land(seed)) }

fn after_year(take place: Town) -> Town? {
  place.run_year()
  place
}

// This serves strokes and passes alike.
fn after_pen(take place: Town, cell: Cell, work: Work) -> Town? {
  place.lay(cell, work) catch _ {}
  place
}

// The events end with all of the strokes of `year`, and the passes among and after them. Each
// stroke has an undo that leads back to the town of the events before it.
pub spec fn are_undoable(seed: Int, events: [Event], year: Int, undos: [Undo]) -> Bool {
  claim if result { has_works(events, year) == not undos.is_empty() }

  undo = undos.last() else return are_strokes_before(events, year)
  last = events.last() else return false
  earlier = events[..events.size - 1]
  match last {
    :new_year => false
    :pass(made, _, _) => made == year and are_undoable(seed, earlier, year, undos)
    :stroke(made, cell, _) => made == year
      and cell == undo.cell
      and her_town_after(seed, events) is some(after)
      and undo.fits(after)
      and identical(some(undo.before), her_town_after(seed, earlier))
      and are_undoable(seed, earlier, year, undos[..undos.size - 1])
  }
}

// The events as they were just before the last `count` strokes.
pub spec fn before_strokes(events: [Event], count: Int) -> [Event] {
  claim result.size <= events.size

  if count <= 0 { return events }
  last = events.last() else return events
  before_strokes(
    events[..events.size - 1],
    if last is :stroke(_, _, _) { count - 1 } else { count },
  )
}

pub spec fn are_strokes_before(events: [Event], year: Int) -> Bool {
  every event in events {
    if event is :stroke(made, _, _) { made < year }
  }
}

// Leaving out a year that has no works changes nothing, since no pass would have changed her town.
pub proof fn without_no_works(seed: Int, events: [Event], record: [Event], year: Int) {
  require not has_works(events, year) and her_town_after(seed, events) is not none

  claim identical(twin_partway(seed, events, record, year), her_town_after(seed, events))

  if not events.is_empty() {
    without_no_works(seed, events[..events.size - 1], record, year)
  }
}

// The last event leaves the twin's past as it was, unless it's a stroke of other works.
pub proof fn keeps_twins_past(seed: Int, events: [Event], without: Int) {
  require events.last() is some(last) and if last is :stroke(year, _, _) { year == without }

  spec earlier = events[..events.size - 1]
  claim identical(twin_partway(seed, earlier, events, without), twin_after(seed, earlier, without))
}

// Only passes of its own year follow the latest stroke, and they change neither her town nor the
// twin without that year.
pub proof fn back_to_stroke(seed: Int, events: [Event], year: Int, undos: [Undo], at: Size) {
  require are_undoable(seed, events, year, undos) and not undos.is_empty()
  require her_town_after(seed, events) is not none
  require at < events.size and events[at] is :stroke(_, _, _)
  require every i in at + 1..events.size { events[i] is not :stroke(_, _, _) }

  claim are_undoable(seed, events[..at + 1], year, undos)
  claim every i in at + 1..events.size { events[i] is :pass(made, _, _) and made == year }
  claim identical(her_town_after(seed, events), her_town_after(seed, events[..at + 1]))
  claim identical(twin_after(seed, events, year), twin_after(seed, events[..at], year))
  claim before_strokes(events, undos.size) == before_strokes(events[..at], undos.size - 1)

  keeps_twins_past(seed, events, year)
  if at < events.size - 1 {
    back_to_stroke(seed, events[..events.size - 1], year, undos, at)
  }
}
