import ./sketch { at, land_of }

fn from_landing(lines: [Text], mode: Mode = :foot) -> Routes {
  map = land_of(lines)
  Routes(map, mode, map.landing)
}

test "a plot just across the river is as far off as the bridge makes it" {
  found = from_landing(["L~.", "#~#", "#~#", "#=#"])
  expect found.minutes(at(2, 0)) == 8
  expect found.path_back(at(2, 0))
    == [at(2, 0), at(2, 1), at(2, 2), at(2, 3), at(1, 3), at(0, 3), at(0, 2), at(0, 1), at(0, 0)]
}

test "without a bridge the far bank can't be reached" {
  found = from_landing(["L~.", "#~#", "#~#", "#~#"])
  expect found.minutes(at(2, 0)) is none and found.path_back(at(2, 0)).is_empty()
  expect found.minutes(at(1, 0)) is none
}

test "nobody cuts across a field, or turns a corner diagonally" {
  expect from_landing(["L#.##"]).minutes(at(3, 0)) is none
  expect from_landing(["L#..", "..##"]).minutes(at(2, 1)) is none
}

test "next door is reached by way of the street" {
  found = Routes(land_of(["L###"]), :foot, at(1, 1))
  expect found.minutes(at(2, 1)) == 3 and found.minutes(at(1, 2)) is none
}

test "a footpath is a short cut for people, and not for carts" {
  lines: List<Text> = ["L-#", "#.#", "###"]
  expect from_landing(lines).minutes(at(2, 0)) == 3
  expect from_landing(lines, :cart).minutes(at(2, 0)) == 6
}

test "a longer road beats a slow footpath" {
  expect from_landing(["L-----#", "#######"]).minutes(at(6, 0)) == 8
}

test "the path that's shown takes the time that's given" (marks: [u8; 36], mode: Mode, to: u8) {
  lines =
    marks.chunks(6).map(row => row.map(mark => ["#", "#", "-", "=", ".", "~"][mark % 6]).join(""))
  map = land_of(lines)
  found = Routes(map, mode, at(2, 2))
  goal = at(to % 6, to / 6 % 6)
  path = found.path_back(goal)
  expect path.is_empty() == (found.minutes(goal) is none)
  minutes = found.minutes(goal) else return
  expect path.first() == goal and path.last() == at(2, 2)
  expect path[..path.size - 1].sum(cell => map.grounds[cell].minutes) == minutes
  for i in 1..path.size {
    expect grid.neighbors(path[i - 1]).has(path[i])
    expect i == 1 or map.grounds[path[i - 1]].is_way
  }
}
