// What has been done to the player's town, and the twin that grows from all but one year's works.
import ./grid { Cell }
import ./land { Land, Work }
import ./town { Town }

// A stroke is a use of the pen that changed a cell's ground in her town. A year's works are all of
// its strokes.
pub type Event = stroke(year: Int, cell: Cell, work: Work) | new_year

// Returns the year of each stroke.
pub fn stroke_years(events: [Event]) -> List<Int> {
  events.filter_map(event => if event is :stroke(year, _, _) { year } else { none })
}

// The town that she'd have had without the works of `works_year`.
pub data Twin { works_year: Int, town: Town }

// This takes as long as it took to grow her own town.
pub fn Twin.new(seed: Int, events: [Event], works_year: Int) -> Twin {
  var place = Town(seed, Land(seed))
  for event in events {
    match event {
      :new_year => place.run_year()
      :stroke(year, cell, work) => if year != works_year {
        // The ground may not be what it was in her town. If it refuses the pen, nothing happens.
        place.lay(cell, work) catch _ {}
      }
    }
  }

  Twin { works_year, town: place }
}
