import ./sketch { at, land_of, profile_of, survey_of }
import ./tenants { Use }

// A household here works at the landing.
fn terms_for(use: Use, lines: [Str], plot: Cell, has_plot: Bool = false) -> List<Term>? {
  (map, found) = (land_of(lines), survey_of(lines))
  market = Market { map, survey: found, trade: 0, open_jobs: 0, workshops: 0 }
  prospect = Prospect {
    profile: profile_of(use),
    work: found.walks,
    plot: if has_plot { plot } else { none },
  }

  market.appraise(prospect, plot)
}

fn worth(use: Use, lines: [Str], plot: Cell) -> Int {
  total(terms_for(use, lines, plot) else panic("it made no bid"))
}

const street: [Str] = ["L########"]

test "a household pays more to be near work" {
  expect terms_for(:home, street, at(3, 1))
    == [term(:means, 48), term(:commute, -8), term(:moving, -4)]
  expect worth(:home, street, at(3, 1)) > worth(:home, street, at(4, 1))
}

test "a household likes shops, the river and a quiet lane, and dislikes workshops" {
  plain = worth(:home, street, at(1, 1))
  expect worth(:home, ["L########", "..S"], at(1, 1)) > plain
  expect worth(:home, ["L########", "..~"], at(1, 1)) > plain
  expect worth(:home, ["L########", "..W"], at(1, 1)) < plain
  expect terms_for(:home, ["L--"], at(1, 1))?.has(term(:quiet, 2)) == true
}

test "a shop pays for passing customers" {
  lines = ["L########", "...HHH..."]
  expect worth(:shop, lines, at(1, 1)) == 21 - 10 - 4
  expect worth(:shop, lines, at(7, 1)) == -10 - 4
}

test "a workshop wants cheap ground, and a cart road to the landing" {
  expect worth(:workshop, street, at(2, 1)) > worth(:workshop, street, at(3, 1))
  expect worth(:workshop, street, at(2, 1)) > worth(:workshop, ["L########", "...H"], at(2, 1))
  expect terms_for(:workshop, ["L-##"], at(3, 1)) is none
}

test "nobody wants a plot that no route reaches" {
  expect terms_for(each(Use.all), ["L#.##"], each(at(4, 1), at(1, 2))) is none
}

test "a tenant would rather stay than move" {
  expect terms_for(:home, street, at(3, 1), has_plot: true)
    == [term(:means, 48), term(:commute, -8)]
}

test "a workshop holds back on a prime plot, and not on a cheap one" {
  expect terms_for(:workshop, street, at(1, 1))
    == [term(:goods, 76), term(:haul, -6), term(:thrift, -15), term(:moving, -4)]
  expect terms_for(:workshop, ["L###############"], at(15, 1))
    == [term(:goods, 76), term(:haul, -48), term(:moving, -4)]
}
