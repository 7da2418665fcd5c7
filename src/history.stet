// What has been done to the player's town, and the twin that grows from all but one year's works.
import ./grid { Cell }
import ./land { Land, Work }
import ./town { Town, Undo }

// A stroke is a use of the pen that changed a cell's ground in her town, and a pass is one on a
// cell that needed no change. A year has works if it has strokes, and then its passes are among
// them.
pub type Event =
  | stroke(year: Int, cell: Cell, work: Work)
  | pass(year: Int, cell: Cell, work: Work)
  | new_year

// Returns the year of each stroke.
pub fn stroke_years(events: [Event]) -> List<Int> {
  events.filter_map(event => if event is :stroke(year, _, _) { year } else { none })
}

pub fn has_works(events: [Event], year: Int) -> Bool {
  events.any(event => event is :stroke(made, _, _) and made == year)
}

pub fn latest_stroke(events: [Event]) -> Size? {
  events.find_last_where(event => event is :stroke(_, _, _))
}

// The town that she'd have had without the works of `works_year`.
pub data Twin { works_year: Int, town: Town }

// This takes as long as it took to grow her own town.
pub fn Twin.new(seed: Int, events: [Event], works_year: Int) -> Twin {
  claim result.works_year == works_year
  claim identical(some(result.town), grown_twin(seed, events, works_year))

  years = Set.of(stroke_years(events))
  var twin = Twin { works_year, town: Town(seed, Land(seed)) }
  for done, event in events {
    invariant twin.works_year == works_year
    invariant identical(some(twin.town), replayed(seed, events[..done], events, works_year))

    match event {
      :new_year => twin.town.run_year()
      :stroke(year, cell, work) => twin.lay(year, cell, work)
      :pass(year, cell, work) => if years.has(year) { twin.lay(year, cell, work) }
    }
  }

  twin
}

// Gives the twin a stroke or a pass of that year's works, unless they're the ones that it lacks.
pub fn Twin.lay(edit self, year: Int, cell: Cell, work: Work) {
  if year == @works_year { return }

  // The ground may not be what it was in her town. If it refuses the pen, nothing happens.
  @town.lay(cell, work) catch _ {}
}

// Her town, as these events grow it from a seed. It's none only if growing it would panic, or if
// one of the passes would have changed it.
pub spec fn grown(seed: Int, events: [Event]) -> Town? {
  last = events.last() else return founded(seed)
  place = try grown(seed, events[..events.size - 1])
  match last {
    :new_year => after_year(place)
    :stroke(_, cell, work) => after_stroke(place, cell, work)
    :pass(_, cell, work) => if identical(after_stroke(place, cell, work), some(place)) {
      place
    } else {
      none
    }
  }
}

// The town that these events grow, leaving out the works of the year `without`.
pub spec fn grown_twin(seed: Int, events: [Event], without: Int) -> Town? {
  replayed(seed, events, events, without)
}

// `events` are the start of `record`. All of that is needed, since a pass counts even if its year's
// first stroke comes after it.
spec fn replayed(seed: Int, events: [Event], record: [Event], without: Int) -> Town? {
  last = events.last() else return founded(seed)
  place = try replayed(seed, events[..events.size - 1], record, without)
  match last {
    :new_year => after_year(place)
    :stroke(year, cell, work) => if year != without {
      after_stroke(place, cell, work)
    } else {
      place
    }
    :pass(year, cell, work) => if year != without and has_works(record, year) {
      after_stroke(place, cell, work)
    } else {
      place
    }
  }
}

// The events end with all of the strokes of `year`, and the passes among and after them. Each
// stroke has an undo that leads back to the town of the events before it.
pub spec fn are_undoable(seed: Int, events: [Event], year: Int, undos: [Undo]) -> Bool {
  claim if result {
    (any event in events { event is :stroke(made, _, _) and made == year }) == not undos.is_empty()
  }

  undo = undos.last() else return are_before(events, year)
  last = events.last() else return false
  earlier = events[..events.size - 1]
  match last {
    :new_year => false
    :pass(made, _, _) => made == year and are_undoable(seed, earlier, year, undos)
    :stroke(made, cell, _) => made == year
      and cell == undo.cell
      and grown(seed, events) is some(after)
      and undo.fits(after)
      and identical(some(undo.before), grown(seed, earlier))
      and are_undoable(seed, earlier, year, undos[..undos.size - 1])
  }
}

// The events as they were just before the last `count` strokes.
pub spec fn before_strokes(events: [Event], count: Int) -> [Event] {
  claim result.size <= events.size

  if count <= 0 { return events }
  last = events.last() else return events
  before_strokes(
    events[..events.size - 1],
    if last is :stroke(_, _, _) { count - 1 } else { count },
  )
}

pub spec fn are_before(events: [Event], year: Int) -> Bool {
  every event in events {
    if event is :stroke(made, _, _) { made < year }
  }
}

// Leaving out a year that has no works changes nothing, since no pass would have changed her town.
pub proof fn without_no_works(seed: Int, events: [Event], record: [Event], year: Int) {
  require not has_works(events, year) and grown(seed, events) is not none

  claim identical(replayed(seed, events, record, year), grown(seed, events))

  if not events.is_empty() {
    without_no_works(seed, events[..events.size - 1], record, year)
  }
}

// The last event leaves the twin's past as it was, unless it's a stroke of other works.
pub proof fn keeps_past(seed: Int, events: [Event], without: Int) {
  require events.last() is some(last) and if last is :stroke(year, _, _) { year == without }

  spec earlier = events[..events.size - 1]
  claim identical(replayed(seed, earlier, events, without), grown_twin(seed, earlier, without))
}

// Only passes of its own year follow the latest stroke, and they change neither her town nor the
// twin without that year.
pub proof fn back_to_stroke(seed: Int, events: [Event], year: Int, undos: [Undo], at: Size) {
  require are_undoable(seed, events, year, undos) and not undos.is_empty()
  require grown(seed, events) is not none
  require at < events.size and events[at] is :stroke(_, _, _)
  require every i in at + 1..events.size { events[i] is not :stroke(_, _, _) }

  claim are_undoable(seed, events[..at + 1], year, undos)
  claim every i in at + 1..events.size { events[i] is :pass(made, _, _) and made == year }
  claim identical(grown(seed, events), grown(seed, events[..at + 1]))
  claim identical(grown_twin(seed, events, year), grown_twin(seed, events[..at], year))
  claim before_strokes(events, undos.size) == before_strokes(events[..at], undos.size - 1)

  keeps_past(seed, events, year)
  if at < events.size - 1 {
    back_to_stroke(seed, events[..events.size - 1], year, undos, at)
  }
}

// Only the specs use these three. Their results are optional, so that a proof reads a panic as
// none.
fn founded(seed: Int) -> Town? { Town(seed, Land(seed)) }

fn after_year(take place: Town) -> Town? {
  place.run_year()
  place
}

fn after_stroke(take place: Town, cell: Cell, work: Work) -> Town? {
  place.lay(cell, work) catch _ {}
  place
}
