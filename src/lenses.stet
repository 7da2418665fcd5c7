// The measures that the map can be colored by.
import extra/tui { Color }
import ./appraisal { farm_rent }
import ./grid { Cell }
import ./tiles { Tile }
import ./town { Town }

// `steps` are where the second and later colors begin. They're fixed, so that a color means the
// same in every year.
pub table Lens | title: Str              | steps: [Int; 5]      | ramp: Ramp {
  rent         | "Rent, £ a year"        | [15, 25, 35, 45, 60] | :heat
  commute      | "Commute, minutes"      | [4, 7, 11, 16, 22]   | :sea
  age          | "Age, years"            | [5, 10, 20, 35, 60]  | :patina
  traffic      | "Commuters on each way" | [1, 5, 12, 25, 50]   | :heat
  change       | "Change in rent"        | [-9, -2, 3, 10, 20]  | :loss_and_gain
}

pub type Ramp = heat | sea | patina | loss_and_gain

// The rents just before the player's latest works, which are all that she laid in one year.
pub type Baseline { pub readonly year: Int, rents: List<Int?> }

pub fn Baseline.new(place: Town) -> Baseline {
  Baseline { year: place.year, rents: place.register.tenancies.map(held => held?.rent) }
}

// A plot with no tenant counts as a field, but one that has had none then or now isn't measured.
fn Baseline.change(self, place: Town, cell: Cell) -> Int? {
  (before, now) = (@rents[cell], place.register.tenancies[cell]?.rent)
  if before is none and now is none { none } else { (now else farm_rent) - (before else farm_rent) }
}

table colors(ramp: Ramp) -> [(u8, u8, u8); 6] {
  :heat          => [(70, 30, 110), (125, 40, 125), (180, 55, 110), (230, 95, 80), (250, 165, 70), (250, 235, 130)]
  :sea           => [(235, 245, 150), (160, 220, 120), (70, 185, 130), (35, 140, 145), (55, 95, 150), (80, 45, 125)]
  :loss_and_gain => [(200, 50, 45), (240, 160, 130), (95, 95, 95), (165, 205, 235), (75, 145, 215), (35, 80, 180)]
  :patina        => [(245, 245, 235), (235, 215, 160), (215, 170, 100), (180, 120, 65), (135, 80, 50), (90, 50, 45)]
}

// Returns none where there's nothing to measure.
pub fn Lens.measure(self, place: Town, baseline: Baseline, cell: Cell) -> Int? {
  match self {
    :rent => place.register.tenancies[cell]?.rent
    :commute => place.survey.commutes[cell]?.minutes
    :age => place.year - try place.buildings[cell]?.built
    :traffic => if place.land.grounds[cell].is_way { place.survey.traffic[cell] } else { none }
    :change => baseline.change(place, cell)
  }
}

// The tile has the number on it too, so the map can be read without color.
pub fn Lens.tile(self, value: Int) -> Tile {
  @swatch(@steps.count(step => value >= step), digits(value))
}

fn Lens.swatch(self, band: Size, text: Str) -> Tile {
  (red, green, blue) = colors(@ramp)[band]
  is_light = 3 * Int(red) + 6 * Int(green) + Int(blue) > 1350
  ink: Color = if is_light { :rgb(0, 0, 0) } else { :rgb(255, 255, 255) }
  tiles.tile(text, ink, :rgb(red, green, blue))
}

// What doesn't fit in two columns is shown by its sign.
fn digits(value: Int) -> Text {
  if value > 99 { "++" } else if value < -9 { "--" } else { "{value}".pad_start(2) }
}

pub fn Lens.legend(self) -> List<Tile> {
  var swatches: List<Tile> = [@swatch(0, " <{@steps[0]} ")]
  for at, step in @steps {
    label = if @steps.get(at + 1) is some(next) { " {step}…{next - 1} " } else { " {step}+ " }
    swatches.push(@swatch(at + 1, label))
  }

  swatches
}

test "a tile has its number, and the color that the legend gives it" {
  legend = Lens.rent.legend()
  expect Lens.rent.tile(9) == Tile { text: " 9", style: legend[0].style }
  expect Lens.rent.tile(15) == Tile { text: "15", style: legend[1].style }
  expect Lens.rent.tile(100) == Tile { text: "++", style: legend[5].style }
}
