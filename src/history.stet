// What has been done to the player's town, and the twin that grows from all but one year's works.
import ./grid { Cell }
import ./land { Land, Work }
import ./town { Town, Undo }

// A stroke is a use of the pen that changed a cell's ground in her town. A year's works are all of
// its strokes.
pub type Event = stroke(year: Int, cell: Cell, work: Work) | new_year

// Returns the year of each stroke.
pub fn stroke_years(events: [Event]) -> List<Int> {
  events.filter_map(event => if event is :stroke(year, _, _) { year } else { none })
}

pub fn has_works(events: [Event], year: Int) -> Bool {
  events.any(event => event is :stroke(made, _, _) and made == year)
}

// The town that she'd have had without the works of `works_year`.
pub data Twin { works_year: Int, town: Town }

// This takes as long as it took to grow her own town.
pub fn Twin.new(seed: Int, events: [Event], works_year: Int) -> Twin {
  claim result.works_year == works_year
  claim identical(some(result.town), grown(seed, events, works_year))

  var place = Town(seed, Land(seed))
  for done, event in events {
    invariant identical(some(place), grown(seed, events[..done], works_year))

    match event {
      :new_year => place.run_year()
      :stroke(year, cell, work) => if year != works_year {
        // The ground may not be what it was in her town. If it refuses the pen, nothing happens.
        place.lay(cell, work) catch _ {}
      }
    }
  }

  Twin { works_year, town: place }
}

// The town that these events grow from a seed, leaving out any strokes of the year `without`. It's
// none only if growing it would panic.
pub spec fn grown(seed: Int, events: [Event], without: Int?) -> Town? {
  last = events.last() else return founded(seed)
  place = try grown(seed, events[..events.size - 1], without)
  match last {
    :new_year => after_year(place)
    :stroke(year, cell, work) => if without == year {
      place
    } else {
      after_stroke(place, cell, work)
    }
  }
}

// The events end with all of the strokes of `year`, and each has an undo that leads back to the
// town of the events before it.
pub spec fn are_undoable(seed: Int, events: [Event], year: Int, undos: [Undo]) -> Bool {
  undo = undos.last() else return are_before(events, year)
  some(:stroke(made, cell, _)) = events.last() else return false
  earlier = events[..events.size - 1]
  made == year
    and cell == undo.cell
    and grown(seed, events, none) is some(after)
    and undo.fits(after)
    and identical(some(undo.before), grown(seed, earlier, none))
    and are_undoable(seed, earlier, year, undos[..undos.size - 1])
}

pub spec fn are_before(events: [Event], year: Int) -> Bool {
  every event in events {
    if event is :stroke(made, _, _) { made < year }
  }
}

// Leaving out a year that has no works changes nothing.
pub proof fn without_no_works(seed: Int, events: [Event], year: Int) {
  require not has_works(events, year)

  claim identical(grown(seed, events, year), grown(seed, events, none))

  if not events.is_empty() { without_no_works(seed, events[..events.size - 1], year) }
}

// Only `grown` uses these three. Their results are optional, so that a proof reads a panic as none.
fn founded(seed: Int) -> Town? { Town(seed, Land(seed)) }

fn after_year(take place: Town) -> Town? {
  place.run_year()
  place
}

fn after_stroke(take place: Town, cell: Cell, work: Work) -> Town? {
  place.lay(cell, work) catch _ {}
  place
}
