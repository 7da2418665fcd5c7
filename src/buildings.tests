import ./sketch { register_of }

// The mark is H, S or W, as in a sketch.
fn leased(mark: Str, since: Int, rent: Int) -> Tenancy {
  held = register_of([mark]).tenancies[0] else panic("it has no tenant")
  Tenancy { ..held, since, rent }
}

const cottage = Building { use: :home, stories: 1, built: 1801 }

test "the first tenant builds as high as the rent calls for" {
  expect update(none, leased("H", 1801, 29), 1801) == cottage
  expect update(none, leased("W", 1801, 45), 1801)?.stories == 3
}

test "a building is made taller only with a new lease" {
  expect update(cottage, leased("H", 1801, 40), 1805) == cottage
  expect update(cottage, leased("H", 1815, 40), 1815)
    == Building { use: :home, stories: 2, built: 1815 }
}

test "a building that changes use keeps its age" {
  expect update(cottage, leased("S", 1815, 20), 1815) == Building {
    ..cottage,
    use: :shop,
    former_use: FormerUse { use: :home, until: 1815, replaced: 1815 },
  }
}

test "an empty building can be taken again, until it falls down" {
  empty = Building { ..cottage, empty_since: 1820 }
  expect update(cottage, none, 1820) == empty and update(empty, none, 1834) == empty
  expect update(empty, leased("H", 1830, 20), 1830) == cottage
  expect update(empty, none, 1835) is none and update(none, none, 1835) is none
}

test "a worn-out building is replaced at its next lease" {
  expect update(cottage, leased("H", 1870, 20), 1870) == cottage
  expect update(cottage, leased("H", 1870, 20), 1871) == cottage
  expect update(cottage, leased("H", 1871, 20), 1871) == Building { ..cottage, built: 1871 }
}
