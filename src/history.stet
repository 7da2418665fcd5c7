// What has been done to the player's town, and the twin that grows from all but one year's works.
part history_proof

import ./grid { Cell }
import ./land { Land, Work }
import ./town { Town, Undo }

// A stroke is a use of the pen that changed a cell's ground in her town, and a pass is one on a
// cell that needed no change. A year has works if it has strokes, and then its passes are among
// them.
pub type Event =
  | stroke(year: Int, cell: Cell, work: Work)
  | pass(year: Int, cell: Cell, work: Work)
  | new_year

// Returns the year of each stroke.
pub fn stroke_years(events: [Event]) -> List<Int> {
  events.filter_map(event => if event is :stroke(year, _, _) { year } else { none })
}

pub fn latest_stroke(events: [Event]) -> Size? {
  events.find_last_where(event => event is :stroke(_, _, _))
}

// The town that she'd have had without the works of `works_year`.
pub data Twin { works_year: Int, town: Town }

// This takes as long as it took to grow her own town.
pub fn Twin.new(seed: Int, events: [Event], works_year: Int) -> Twin {
  claim result.works_year == works_year
  claim identical(some(result.town), twin_after(seed, events, works_year))

  years = Set.of(stroke_years(events))
  var twin = Twin { works_year, town: Town(seed, Land(seed)) }
  for done, event in events {
    invariant twin.works_year == works_year
    invariant identical(some(twin.town), twin_partway(seed, events[..done], events, works_year))

    match event {
      :new_year => twin.town.run_year()
      :stroke(year, cell, work) => twin.lay(year, cell, work)
      :pass(year, cell, work) => if years.has(year) { twin.lay(year, cell, work) }
    }
  }

  twin
}

// Gives the twin a stroke or a pass of that year's works, unless they're the ones that it lacks.
pub fn Twin.lay(edit self, year: Int, cell: Cell, work: Work) {
  if year == @works_year { return }

  // The ground may not be what it was in her town. If it refuses the pen, nothing happens.
  @town.lay(cell, work) catch _ {}
}
