import ./sketch { at, land_of }

const street: [Str] = ["", "L###########"]

fn grown(lines: [Str], years: Int) -> Town {
  var place = Town(1, land_of(lines))
  for _ in 0..years { place.run_year() }
  place
}

test "newcomers settle along a street, and nowhere else" {
  place = grown(street, 5)
  expect place.register.count(:home) >= 8 and place.register.count(:workshop) >= 1
  for plot, tenancy in place.register.tenancies {
    expect tenancy is none or (grid.row_of(plot) <= 2 and grid.column_of(plot) <= 12)
  }
}

test "the far bank stays empty until there's a bridge" {
  var place = grown([".~", "L~######", ".~"], 5)
  far_bank = [at(2, 0), at(3, 0), at(2, 2), at(3, 2)]
  expect far_bank.all(plot => place.register.tenant(plot) is none)

  place.lay(at(1, 1), :bridge)
  for _ in 0..3 { place.run_year() }
  expect far_bank.all(plot => place.register.tenant(plot) is not none)
}

test "a household that a road turns out moves to a vacant plot" {
  var place = grown(street, 1)
  home =
    place.register.tenancies.find_where(held => held?.tenant().use() == :home) else panic("none")
  (family, before) = (place.register.tenant(home), place.population())
  place.lay(home, :road)
  expect place.register.tenant(home) is none and place.population() == before
  expect place.register.tenancies.count(held => held?.tenant() == family) == 1
}

test "the same seed and the same ways give the same town" {
  expect grown(street, 8).register.tenancies == grown(street, 8).register.tenancies
}
