// The figures of her town and of the twin, side by side.
import ./town { Town }

pub data Row { label: Text, hers: Text, twin: Text, difference: Text }

type Mean = Decimal(1)

pub fn rows(hers: Town, twin: Town) -> List<Row> {
  [
    whole_row("Population", hers.population(), twin.population()),
    whole_row("Homes", hers.register.count(:home), twin.register.count(:home)),
    whole_row("Shops", hers.register.count(:shop), twin.register.count(:shop)),
    whole_row("Workshops", hers.register.count(:workshop), twin.register.count(:workshop)),
    whole_row("Empty buildings", hers.empty_buildings(), twin.empty_buildings()),
    mean_row("Mean commute", commutes(hers), commutes(twin)),
    mean_row("Mean rent", rents(hers), rents(twin)),
    whole_row("Total rent", rents(hers).sum(), rents(twin).sum()),
  ]
}

fn commutes(place: Town) -> List<Int> {
  place.survey.commutes.filter_map(daily => Int(try daily?.minutes))
}

fn rents(place: Town) -> List<Int> { place.register.tenancies.filter_map(held => held?.rent) }

fn whole_row(label: Str, hers: Int, twin: Int) -> Row {
  sign = if hers > twin { "+" } else { "" }
  Row { label, hers: "{hers}", twin: "{twin}", difference: "{sign}{hers - twin}" }
}

// The means are rounded first, so that the row adds up as it's shown.
fn mean_row(label: Str, her_values: [Int], twin_values: [Int]) -> Row {
  (hers, twin) = (mean(her_values), mean(twin_values))
  difference = match (hers, twin) {
    (some(a), some(b)) => "{if a > b { "+" } else { "" }}{a - b}"
    else => "none"
  }

  Row { label, hers: hers?.text() else "none", twin: twin?.text() else "none", difference }
}

fn mean(values: [Int]) -> Mean? {
  if values.is_empty() { none } else { Mean.units(10 * values.sum()).div(values.size, :half_up) }
}
