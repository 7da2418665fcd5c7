test "a new land has only fields, a river, and a landing on its bank" (seed: Int) {
  land = Land.new(seed)
  expect land.grounds.all(ground => ground is :field | :river | :landing)
  expect land.grounds.count(ground => ground is :landing) == 1
  expect land.touches(land.landing, :river) and land.touches(land.landing, :field)
}

test "the river has no gap that a road could slip through" (seed: Int) {
  land = Land.new(seed)
  for row in 1..grid.rows {
    cells = range_of_row(row)
    expect cells.any(cell => land.grounds[cell].is_wet and land.grounds[cell - grid.columns].is_wet)
  }
}

fn range_of_row(row: Int) -> List<Int> {
  List.filled_by(grid.columns, column => row * grid.columns + column)
}

test "roads and footpaths go on dry ground, and bridges in the river" {
  expect after_work(:field, :road) == :road and after_work(:footpath, :road) == :road
  expect after_work(:field, :footpath) == :footpath
  expect after_work(:road, :footpath) fails :no_change
  expect after_work(:river, :bridge) == :bridge
  expect after_work(:river, each(Work.road, Work.footpath)) fails :needs_bridge
  expect after_work(:field, :bridge) fails :needs_river
  expect after_work(:landing, each(Work.all)) fails :no_change
}

test "taking up a way leaves what was under it" {
  expect after_work(:bridge, :removal) == :river and after_work(:road, :removal) == :field
  expect after_work(:field, :removal) fails :no_change
}
