// What a plot is worth to each kind of tenant, which is what they bid for it.
import ./grid { Cell }
import ./land { Land }
import ./routes { Routes }
import ./survey { Survey }
import ./tenants { Profile, Standing }

// What a field earns in a year. A lower bid isn't taken.
pub const farm_rent = 8

const moving_cost = 4

// What a home's surroundings add or take away, in pounds. `taste` is from the household's standing.
const shop_nearby = 4
const river_per_taste = 2
const quiet_per_taste = 2
const din_per_workshop = 5
const din_per_taste = 2  // more, for each workshop

const shop_overhead = 10
const pence_per_pound = 100

const goods_price = 76
const haul_per_minute = 3
const yard_rent_divisor = 3  // A yard costs a third of the going rent.
const rivals_per_pound = 8
const cheap_rent = 40
const thrift_divisor = 2  // A workshop keeps half of what a plot is worth above a cheap rent.

pub table Factor | label: Str {
  means          | "Can afford"
  commute        | "Walk to work"
  shops          | "A shop nearby"
  river          | "On the river"
  quiet          | "A quiet lane"
  din            | "Workshops nearby"
  custom         | "Passing customers"
  overhead       | "Stock and wages"
  goods          | "Goods shipped"
  haul           | "Carting to landing"
  dear_ground    | "Dear ground"
  thrift         | "Wants a low rent"
  labor          | "Hands are scarce"
  rivals         | "Rival workshops"
  moving         | "Moving in"
}

// An appraisal is a list of these, so that the player can see the reasons for a bid.
pub data Term { factor: Factor, pounds: Int }

pub fn total(terms: [Term]) -> Int { terms.sum(term => term.pounds) }

// `trade` is how far the price of goods on the river is above its usual level.
pub data Market { map: read Land, survey: read Survey, trade: Int, open_jobs: Int, workshops: Int }

// `work` has the routes from a household's workplace, and `plot` is the one that it has or just
// had.
pub data Prospect { profile: Profile, work: read Routes?, plot: Cell? }

pub fn Market.prospect(self, profile: Profile, workplace: Cell?, plot: Cell?) -> Prospect {
  // A commute is measured from the household's own workplace.
  claim (result.work is not none) == @survey.workplaces.any(place => workplace == place.plot)
  claim if result.work is some(routes) {
    any place in @survey.workplaces { workplace == place.plot and routes == place.routes }
  }

  if workplace is some(cell) and @survey.workplace(cell) is some(place) {
    return Prospect { profile, work: place.routes, plot }
  }

  Prospect { profile, work: none, plot }
}

// Returns none if the plot is of no use at any rent, because a route that's needed doesn't exist.
pub fn Market.appraise(self, prospect: Prospect, plot: Cell) -> List<Term>? {
  // Everyone comes by way of the landing.
  claim if @survey.walks.minutes(plot) is none { result is none }

  // A household needs a route to work too, and a workshop a cart road. Each pays by the minute.
  claim if @survey.walks.minutes(plot) is not none {
    match prospect.profile.kind {
      :household(standing, _) =>
        charges(result, :commute, prospect.work?.minutes(plot), standing.per_minute)
      :shop(_) => result is not none
      :workshop(_) => charges(result, :haul, @survey.hauls.minutes(plot), haul_per_minute)
    }
  }

  if @survey.walks.minutes(plot) is none { return none }
  luck = prospect.profile.luck
  var terms = match prospect.profile.kind {
    :household(standing, _) => @as_home(standing, luck, try prospect.work?.minutes(plot), plot)
    :shop(_) => @as_shop(luck, plot)
    :workshop(_) => @as_workshop(luck, try @survey.hauls.minutes(plot), plot)
  }

  if prospect.plot != plot { terms.push(term(:moving, -moving_cost)) }
  terms.retain(each => each.pounds != 0)
  terms
}

// There are terms just when there's a route, and one of them is the cost of its time.
spec fn charges(appraisal: List<Term>?, factor: Factor, route: Size?, per_minute: Int) -> Bool {
  minutes = route else return appraisal is none
  terms = appraisal else return false
  minutes == 0 or any each in terms {
    each.factor == factor and each.pounds == -per_minute * minutes
  }
}

// Appraises a plot for the tenant who has it.
pub fn Market.reappraise(self, profile: Profile, plot: Cell) -> List<Term>? {
  // A household is charged for the walk to its own job, and has no use for a home without one.
  claim if profile.kind is :household(standing, _) and result is not none {
    @survey.commutes[plot] is some(daily) and any place in @survey.workplaces {
      place.plot == daily.workplace
        and charges(result, :commute, place.routes.minutes(plot), standing.per_minute)
    }
  }

  @appraise(@prospect(profile, @survey.commutes[plot]?.workplace, plot), plot)
}

// Returns what a plot is worth to the tenant who has it.
pub fn Market.worth(self, profile: Profile, plot: Cell) -> Int? {
  claim if @reappraise(profile, plot) is some(terms) {
    result is some(pounds) and pounds == terms.sum(each => each.pounds)
  } else {
    result is none
  }

  total(try @reappraise(profile, plot))
}

fn term(factor: Factor, pounds: Int) -> Term { Term { factor, pounds } }

fn Market.as_home(self, standing: Standing, luck: Int, commute: Size, plot: Cell) -> List<Term> {
  near = @survey.surroundings[plot]
  is_quiet = not @map.touches(plot, :road) and @map.touches(plot, :footpath)
  [
    term(:means, standing.means + luck),
    term(:commute, -standing.per_minute * commute),
    term(:shops, if near.has_shop { shop_nearby } else { 0 }),
    term(:river, if @map.touches(plot, :river) { river_per_taste * standing.taste } else { 0 }),
    term(:quiet, if is_quiet { quiet_per_taste * standing.taste } else { 0 }),
    term(:din, -(din_per_workshop + din_per_taste * standing.taste) * near.workshops),
  ]
}

fn Market.as_shop(self, luck: Int, plot: Cell) -> List<Term> {
  [
    term(:custom, @survey.custom[plot].pence / pence_per_pound),
    term(:overhead, luck - shop_overhead),
  ]
}

// A workshop needs a yard, which costs more where the neighbors pay more. And it's loath to pay a
// high rent anywhere, so it gives only half of what a plot is worth above a cheap one.
fn Market.as_workshop(self, luck: Int, haul: Size, plot: Cell) -> List<Term> {
  var terms: List<Term> = [
    term(:goods, goods_price + @trade + luck),
    term(:haul, -haul_per_minute * haul),
    term(:dear_ground, -@survey.surroundings[plot].going_rent() / yard_rent_divisor),
    term(:labor, -@open_jobs),
    term(:rivals, -@workshops / rivals_per_pound),
  ]
  terms.push(term(:thrift, -max(total(terms) - cheap_rent, 0) / thrift_divisor))
  terms
}
