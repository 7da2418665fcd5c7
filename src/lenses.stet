// The measures that the map can be colored by.
import extra/tui { Color }
import ./appraisal { farm_rent }
import ./grid { Cell }
import ./history { Twin }
import ./tiles { Tile }
import ./town { Town }

// `steps` are where the second and later colors begin. They're fixed, so that a color means the
// same in every year. A lens that `compares` measures her town against the twin.
pub table Lens  | title: Str               | compares: Bool | steps: [Int; 5]      | ramp: Ramp {
  rent          | "Rent, £ a year"         | false          | [15, 25, 35, 45, 60] | :heat
  commute       | "Commute, minutes"       | false          | [4, 7, 11, 16, 22]   | :sea
  age           | "Age, years"             | false          | [5, 10, 20, 35, 60]  | :patina
  traffic       | "Commuters on each way"  | false          | [1, 5, 12, 25, 50]   | :heat
  rent_added    | "Rent added by works"    | true           | [-9, -2, 3, 10, 20]  | :loss_and_gain
  minutes_saved | "Minutes saved by works" | true           | [-4, 0, 1, 4, 10]    | :loss_and_gain
}

// A cell that has a route in only one of the towns gets a mark in place of a number.
pub table Mark | label: Str | symbol: Str | meaning: Str                  | color: Color {
  opened       | "opened"   | "**"        | "a route only with the works" | :rgb(120, 215, 130)
  cut_off      | "cut off"  | "XX"        | "a route only without them"   | :rgb(235, 130, 225)
}

pub type Reading = number(Int) | marked(Mark)

pub fn Reading.describe(self) -> Text {
  match self {
    :number(value) => "{value}"
    :marked(mark) => mark.label
  }
}

pub type Ramp = heat | sea | patina | loss_and_gain

table colors(ramp: Ramp) -> [(u8, u8, u8); 6] {
  :heat          => [(70, 30, 110), (125, 40, 125), (180, 55, 110), (230, 95, 80), (250, 165, 70), (250, 235, 130)]
  :sea           => [(235, 245, 150), (160, 220, 120), (70, 185, 130), (35, 140, 145), (55, 95, 150), (80, 45, 125)]
  :loss_and_gain => [(200, 50, 45), (240, 160, 130), (95, 95, 95), (165, 205, 235), (75, 145, 215), (35, 80, 180)]
  :patina        => [(245, 245, 235), (235, 215, 160), (215, 170, 100), (180, 120, 65), (135, 80, 50), (90, 50, 45)]
}

// The colorings go round, by way of none, which colors the map by use.
pub fn next(lens: Lens?) -> Lens? {
  Lens.all.get(if lens is some(now) { Int(now) + 1 } else { 0 })
}

// Returns none where there's nothing to measure.
pub fn Lens.measure(self, shown: Town, hers: Town, twin: Box<Twin>?, cell: Cell) -> Reading? {
  value: Int? = match self {
    :rent => shown.register.tenancies[cell]?.rent
    :commute => shown.survey.commutes[cell]?.minutes
    :age => shown.year - try shown.buildings[cell]?.built
    :traffic => if shown.land.grounds[cell].is_way { shown.survey.traffic[cell] } else { none }
    :rent_added => rent_added(hers, (try twin).town, cell)
    :minutes_saved => return minutes_saved(hers, (try twin).town, cell)
  }

  :number(try value)
}

// A plot with no tenant counts as a field, but one that has none in either town isn't measured.
fn rent_added(hers: Town, twin: Town, cell: Cell) -> Int? {
  match (hers.register.tenancies[cell]?.rent, twin.register.tenancies[cell]?.rent) {
    (none, none) => none
    (her_rent, twin_rent) => (her_rent else farm_rent) - (twin_rent else farm_rent)
  }
}

fn minutes_saved(hers: Town, twin: Town, cell: Cell) -> Reading? {
  match (hers.survey.walks.minutes(cell), twin.survey.walks.minutes(cell)) {
    (some(her_walk), some(twin_walk)) => :number(twin_walk - her_walk)
    (some(_), none) => :marked(:opened)
    (none, some(_)) => :marked(:cut_off)
    (none, none) => none
  }
}

// The tile has the number or the mark on it too, so the map can be read without color.
pub fn Lens.tile(self, reading: Reading) -> Tile {
  match reading {
    :number(value) => @swatch(@steps.count(step => value >= step), digits(value))
    :marked(mark) => mark.tile()
  }
}

pub fn Mark.tile(self) -> Tile { tiles.tile(@symbol, :rgb(0, 0, 0), @color) }

fn Lens.swatch(self, band: Size, text: Str) -> Tile {
  (red, green, blue) = colors(@ramp)[band]
  ink: Color = if is_light(red, green, blue) { :rgb(0, 0, 0) } else { :rgb(255, 255, 255) }
  tiles.tile(text, ink, :rgb(red, green, blue))
}

// The eye takes about 3 tenths of a color's brightness from red, 6 from green and 1 from blue.
// Black reads better than white on anything that's a little brighter than middle gray.
fn is_light(red: u8, green: u8, blue: u8) -> Bool {
  brightest_for_white = 135  // of 255
  3 * Int(red) + 6 * Int(green) + Int(blue) > 10 * brightest_for_white
}

// What doesn't fit in two columns is shown by its sign.
fn digits(value: Int) -> Text {
  if value > 99 { "++" } else if value < -9 { "--" } else { "{value}".pad_start(2) }
}

pub fn Lens.legend(self) -> List<Tile> {
  var swatches: List<Tile> = [@swatch(0, " <{@steps[0]} ")]
  for at, step in @steps {
    label = match @steps.get(at + 1) {
      none => " {step}+ "
      some(next) if next == step + 1 => " {step} "
      some(next) => " {step}…{next - 1} "
    }

    swatches.push(@swatch(at + 1, label))
  }

  swatches
}

test "a tile has its number, and the color that the legend gives it" {
  legend = Lens.rent.legend()
  expect Lens.rent.tile(:number(9)) == Tile { text: " 9", style: legend[0].style }
  expect Lens.rent.tile(:number(15)) == Tile { text: "15", style: legend[1].style }
  expect Lens.rent.tile(:number(100)) == Tile { text: "++", style: legend[5].style }
}
