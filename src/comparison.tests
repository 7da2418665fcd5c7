import ./model
import ./sketch { at, town_of }

fn figures(row: Row) -> Text { "{row.hers} {row.twin} {row.difference}" }

fn means(hers: [Int], twin: [Int]) -> Text { figures(mean_row("", hers, twin)) }

test "a mean has one decimal, and a half is rounded up" {
  expect means([8, 8, 8, 9], [8]) == "8.3 8.0 +0.3"
  expect means([8], [8, 9, 9, 9]) == "8.0 8.8 -0.8"
}

test "a difference is between the figures as shown" {
  expect means([8, 9, 9], [8, 8, 9]) == "8.7 8.3 +0.4"
  expect means([8, 8, 8, 9], [8, 8, 9]) == "8.3 8.3 0.0"
}

test "a mean of nothing has no difference, whichever town it's in" {
  expect means([], [9]) == "none 9.0 none" and means([9], []) == "9.0 none none"
}

test "a whole difference has a sign unless it's zero" {
  expect [3, 5, 7].map(hers => whole_row("", hers, 5).difference) == ["-2", "0", "+2"]
}

test "the mean commute leaves out households with no job, and empty buildings pay no rent" {
  var place = town_of(["", "L###########"], years: 10)
  whole = copy place
  place.lay(at(8, 1), :removal)
  var minutes = List<Int>()
  for home, daily in place.survey.commutes {
    if daily is some(commute) {
      minutes.push(model.walks(place.land, commute.workplace)[home])
    }
  }

  expect 0 < minutes.size < place.register.count(:home)
  expect some(rows(place, whole)[5].hers) == mean(minutes)?.text()

  place.run_year()
  tenants = place.register.tenancies.count(held => held is not none)
  empty = place.buildings.count(building => building is not none) - tenants
  expect empty > 0 and figures(rows(whole, place)[4]) == "0 {empty} -{empty}"
  total = place.register.tenancies.sum(held => held?.rent else 0)
  tenths = (20 * total + tenants) / (2 * tenants)
  expect rows(whole, place)[6].twin == "{tenths / 10}.{tenths % 10}"
}
