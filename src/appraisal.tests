import ./sketch { Scene, at, jumbled, profile_of }
import ./tenants { Kind, Use }

// Appraises a plot for a tenant of ordinary luck who'd have to move in, unless it `has_plot`. The
// market has no open jobs or rivals, whatever the sketch has. A household works at the landing.
fn terms_in_bare_market(
  use: Use,
  lines: [Text],
  plot: Cell,
  has_plot: Bool = false,
) -> List<Term>? {
  scene = Scene(lines)
  market = Market { ..scene.market(), open_jobs: 0, workshops: 0 }
  prospect = Prospect {
    profile: profile_of(use),
    work: scene.found.walks,
    plot: if has_plot { plot } else { none },
  }

  market.appraise(prospect, plot)
}

fn worth(use: Use, lines: [Text], plot: Cell) -> Int {
  total(terms_in_bare_market(use, lines, plot) else panic("it made no bid"))
}

// Appraises a plot for a lucky tenant who's already on it, in the market that the sketch makes. A
// household works at the landing.
fn terms_for_lucky_tenant(kind: Kind, lines: [Text], plot: Cell) -> List<Term>? {
  scene = Scene(lines)
  market = scene.market()
  profile = Profile { kind, surname: 0, luck: 2 }
  market.appraise(market.prospect(profile, scene.map.landing, plot), plot)
}

const street: [Text] = ["L########"]

test "a household pays more to be near work" {
  expect terms_in_bare_market(:home, street, at(3, 1))
    == [term(:means, 48), term(:commute, -8), term(:moving, -4)]
  expect worth(:home, street, at(3, 1)) > worth(:home, street, at(4, 1))
}

test "a household likes shops, the river and a quiet lane, and dislikes workshops" {
  plain = worth(:home, street, at(1, 1))
  expect worth(:home, ["L########", "..S"], at(1, 1)) > plain
  expect worth(:home, ["L########", "..~"], at(1, 1)) > plain
  expect worth(:home, ["L########", "..W"], at(1, 1)) < plain
  expect terms_in_bare_market(:home, ["L--"], at(1, 1))?.has(term(:quiet, 2)) == true
}

test "a shop pays for passing customers" {
  lines: List<Text> = ["L########", "...HHH..."]
  expect worth(:shop, lines, at(1, 1)) == 21 - 10 - 4
  expect worth(:shop, lines, at(7, 1)) == -10 - 4
}

test "a workshop wants cheap ground, and a cart road to the landing" {
  expect worth(:workshop, street, at(2, 1)) > worth(:workshop, street, at(3, 1))
  expect worth(:workshop, street, at(2, 1)) > worth(:workshop, ["L########", "...H"], at(2, 1))
  expect terms_in_bare_market(:workshop, ["L-##"], at(3, 1)) is none
}

test "nobody wants a plot that no route reaches" {
  expect terms_in_bare_market(each(Use.all), ["L#.##"], each(at(4, 1), at(1, 2))) is none
}

test "a tenant would rather stay than move" {
  expect terms_in_bare_market(:home, street, at(3, 1), has_plot: true)
    == [term(:means, 48), term(:commute, -8)]
}

test "a workshop holds back on a prime plot, and not on a cheap one" {
  expect terms_in_bare_market(:workshop, street, at(1, 1))
    == [term(:goods, 76), term(:haul, -6), term(:thrift, -15), term(:moving, -4)]
  expect terms_in_bare_market(:workshop, ["L###############"], at(15, 1))
    == [term(:goods, 76), term(:haul, -48), term(:moving, -4)]
}

test "a merchant cares three times as much as a laborer for the river and a quiet lane" {
  lines: List<Text> = ["L-~", "..~", "..~"]
  expect terms_for_lucky_tenant(:household(:laborer, 3), lines, at(1, 1))
    == [term(:means, 50), term(:commute, -6), term(:river, 2), term(:quiet, 2)]
  expect terms_for_lucky_tenant(:household(:merchant, 3), lines, at(1, 1))
    == [term(:means, 46), term(:commute, -3), term(:river, 6), term(:quiet, 6)]
}

test "a lane isn't quiet where a road passes too" {
  expect terms_for_lucky_tenant(:household(:laborer, 3), ["L-", "#."], at(1, 1))
    == [term(:means, 50), term(:commute, -4)]
}

test "a bridge spoils the river view on its own side only, and doesn't spoil a quiet lane" {
  expect terms_for_lucky_tenant(:household(:laborer, 3), ["L-~", "..=", "..~"], at(1, 1))
    == [term(:means, 50), term(:commute, -6), term(:quiet, 2)]
  expect terms_for_lucky_tenant(:household(:laborer, 3), ["L-~", "..=", ".~~"], at(1, 1))
    == [term(:means, 50), term(:commute, -6), term(:river, 2), term(:quiet, 2)]
}

test "each workshop nearby lowers what a home is worth, and only one shop raises it" {
  expect terms_for_lucky_tenant(:household(:artisan, 3), ["SSS#", "L###", "W.W#"], at(1, 2))
    == [term(:means, 54), term(:commute, -4), term(:shops, 4), term(:din, -18)]
}

test "a shop's luck eases its costs" {
  expect terms_for_lucky_tenant(:shop(:inn), ["L##", "..H"], at(1, 1))
    == [term(:custom, 7), term(:overhead, -8)]
}

test "a workshop pays less for each open job, and for every eight rivals" {
  expect terms_for_lucky_tenant(:workshop(:smithy), ["WWWWWWWW......", "L#############"], at(13, 2))
    == [term(:goods, 78), term(:haul, -42), term(:labor, -88), term(:rivals, -1)]
}

test "a workshop isn't short of hands because of jobs that no route leads to" {
  // Eighteen households fill the landing and its workshop. The four beyond the gap have nobody.
  lines: List<Text> = ["HHHHHHHHH.......", "L#########.#####", "HWHHHHHHHH..WWWW"]
  expect terms_for_lucky_tenant(:workshop(:smithy), lines, at(1, 2))
      ?.any(each => each.factor is :labor)
    == false
}

// Returns what each plot of a jumble is worth to each kind of tenant, if it were already there.
fn appraise_jumble(lines: [Text]) -> List<List<Term>?> {
  scene = Scene(lines)
  market = scene.market()
  plots = List.filled_by(64, i => at(i % 8, i / 8))
  plots.flat_map(plot => Use.all.map(use => market.reappraise(profile_of(use), plot)))
}

test "a district that no route leads to makes no difference to what any plot is worth" (
  seed: Int,
  district: [Use?; 30],
) {
  street_side = district.map(use => match use {
    some(:home) => "H"
    some(:shop) => "S"
    some(:workshop) => "W"
    none => "."
  })

  cut_off: List<Text> = ["", street_side.join(""), "#".repeat(district.size)]
  (alone, beside) = (appraise_jumble(jumbled(seed)), appraise_jumble(jumbled(seed) + cut_off))
  for i, terms in alone { expect beside[i] == terms }
}
