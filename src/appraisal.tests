import ./bidding
import ./sketch { at, jumbled, land_of, profile_of, register_of, survey_of }
import ./tenants { Kind, Use }

// A household here works at the landing.
fn terms_for(use: Use, lines: [Str], plot: Cell, has_plot: Bool = false) -> List<Term>? {
  (map, found) = (land_of(lines), survey_of(lines))
  market = Market { map, survey: found, trade: 0, open_jobs: 0, workshops: 0 }
  prospect = Prospect {
    profile: profile_of(use),
    work: found.walks,
    plot: if has_plot { plot } else { none },
  }

  market.appraise(prospect, plot)
}

fn worth(use: Use, lines: [Str], plot: Cell) -> Int {
  total(terms_for(use, lines, plot) else panic("it made no bid"))
}

const street: [Str] = ["L########"]

test "a household pays more to be near work" {
  expect terms_for(:home, street, at(3, 1))
    == [term(:means, 48), term(:commute, -8), term(:moving, -4)]
  expect worth(:home, street, at(3, 1)) > worth(:home, street, at(4, 1))
}

test "a household likes shops, the river and a quiet lane, and dislikes workshops" {
  plain = worth(:home, street, at(1, 1))
  expect worth(:home, ["L########", "..S"], at(1, 1)) > plain
  expect worth(:home, ["L########", "..~"], at(1, 1)) > plain
  expect worth(:home, ["L########", "..W"], at(1, 1)) < plain
  expect terms_for(:home, ["L--"], at(1, 1))?.has(term(:quiet, 2)) == true
}

test "a shop pays for passing customers" {
  lines = ["L########", "...HHH..."]
  expect worth(:shop, lines, at(1, 1)) == 21 - 10 - 4
  expect worth(:shop, lines, at(7, 1)) == -10 - 4
}

test "a workshop wants cheap ground, and a cart road to the landing" {
  expect worth(:workshop, street, at(2, 1)) > worth(:workshop, street, at(3, 1))
  expect worth(:workshop, street, at(2, 1)) > worth(:workshop, ["L########", "...H"], at(2, 1))
  expect terms_for(:workshop, ["L-##"], at(3, 1)) is none
}

test "nobody wants a plot that no route reaches" {
  expect terms_for(each(Use.all), ["L#.##"], each(at(4, 1), at(1, 2))) is none
}

test "a tenant would rather stay than move" {
  expect terms_for(:home, street, at(3, 1), has_plot: true)
    == [term(:means, 48), term(:commute, -8)]
}

test "a workshop holds back on a prime plot, and not on a cheap one" {
  expect terms_for(:workshop, street, at(1, 1))
    == [term(:goods, 76), term(:haul, -6), term(:thrift, -15), term(:moving, -4)]
  expect terms_for(:workshop, ["L###############"], at(15, 1))
    == [term(:goods, 76), term(:haul, -48), term(:moving, -4)]
}

test "a merchant cares three times as much as a laborer for the river and a quiet lane" {
  lines = ["L-~", "..~", "..~"]
  expect terms_of(:household(:laborer, 3), lines, at(1, 1))
    == [term(:means, 50), term(:commute, -6), term(:river, 2), term(:quiet, 2)]
  expect terms_of(:household(:merchant, 3), lines, at(1, 1))
    == [term(:means, 46), term(:commute, -3), term(:river, 6), term(:quiet, 6)]
}

test "a lane isn't quiet where a road passes too" {
  expect terms_of(:household(:laborer, 3), ["L-", "#."], at(1, 1))
    == [term(:means, 50), term(:commute, -4)]
}

test "a bridge spoils the river view on its own side only, and doesn't spoil a quiet lane" {
  expect terms_of(:household(:laborer, 3), ["L-~", "..=", "..~"], at(1, 1))
    == [term(:means, 50), term(:commute, -6), term(:quiet, 2)]
  expect terms_of(:household(:laborer, 3), ["L-~", "..=", ".~~"], at(1, 1))
    == [term(:means, 50), term(:commute, -6), term(:river, 2), term(:quiet, 2)]
}

test "each workshop nearby lowers what a home is worth, and only one shop raises it" {
  expect terms_of(:household(:artisan, 3), ["SSS#", "L###", "W.W#"], at(1, 2))
    == [term(:means, 54), term(:commute, -4), term(:shops, 4), term(:din, -18)]
}

test "a shop's luck eases its costs" {
  expect terms_of(:shop(:inn), ["L##", "..H"], at(1, 1)) == [term(:custom, 7), term(:overhead, -8)]
}

test "a workshop pays less for each open job, and for every eight rivals" {
  expect terms_of(:workshop(:smithy), ["WWWWWWWW......", "L#############"], at(13, 2))
    == [term(:goods, 78), term(:haul, -42), term(:labor, -88), term(:rivals, -1)]
}

// Appraises a plot for a lucky tenant who's already on it. A household works at the landing.
fn terms_of(kind: Kind, lines: [Str], plot: Cell) -> List<Term>? {
  (map, found) = (land_of(lines), survey_of(lines))
  market = bidding.market_of(map, register_of(lines), found, 0)
  market.appraise(market.prospect(Profile { kind, surname: 0, luck: 2 }, map.landing, plot), plot)
}

test "a workshop isn't short of hands because of jobs that no route leads to" {
  // Eighteen households fill the landing and its workshop. The four beyond the gap have nobody.
  lines = ["HHHHHHHHH.......", "L#########.#####", "HWHHHHHHHH..WWWW"]
  expect terms_of(:workshop(:smithy), lines, at(1, 2))?.any(each => each.factor is :labor) == false
}

// Returns what each plot of a jumble is worth to each kind of tenant, if it were already there.
fn appraise_jumble(lines: [Text]) -> List<List<Term>?> {
  drawn = lines.map(line => line[..])
  (map, book, found) = (land_of(drawn), register_of(drawn), survey_of(drawn))
  market = bidding.market_of(map, book, found, 0)
  plots = List.filled_by(64, i => at(i % 8, i / 8))
  plots.flat_map(plot => Use.all.map(use => market.reappraise(profile_of(use), plot)))
}

test "a district that no route leads to makes no difference to what any plot is worth" (
  seed: Int,
  district: [Use?; 30],
) {
  street_side = district.map(use => match use {
    some(:home) => "H"
    some(:shop) => "S"
    some(:workshop) => "W"
    none => "."
  })

  cut_off: List<Text> = ["", street_side.join(""), "#".repeat(district.size)]
  (alone, beside) = (appraise_jumble(jumbled(seed)), appraise_jumble(jumbled(seed) + cut_off))
  for i, terms in alone { expect beside[i] == terms }
}
