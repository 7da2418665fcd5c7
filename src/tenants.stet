// The households, shops and workshops that bid for plots.
import random { Rng }

// `jobs` is the number of households that it employs.
pub table Use | jobs: Size {
  home        | 0
  shop        | 1
  workshop    | 10
}

// `means` is the yearly rent that such a household can afford, and `per_minute` what it would give
// up to live a minute nearer to work. `taste` is how much it cares about its surroundings.
pub table Standing | noun: Str   | means: Int | per_minute: Int | taste: Int {
  laborer          | "Laborers"  | 48         | 2               | 1
  artisan          | "Artisans"  | 52         | 2               | 2
  merchant         | "Merchants" | 44         | 1               | 3
}

pub table Wares {
  bakery
  grocery
  inn
  drapery
  butchery
  bookshop
  pharmacy
  tearoom
}

pub table Craft {
  smithy
  tannery
  sawmill
  pottery
  brewery
  dyeworks
  ropewalk
  foundry
}

pub type Kind = household(standing: Standing, people: Size) | shop(Wares) | workshop(Craft)

// `luck` is how much more this one can pay than others of its kind, and may be negative.
pub data Profile { kind: Kind, surname: Size, luck: Int }

// Two tenants may have the same name, but never the same id.
pub data Tenant { id: Size, profile: Profile }

const surnames: List<Text> = """
  Abbot Adler Amin Baird Banks Bell Birch Blake Boyle Bruno Chen Cole Costa Crane Dale Diaz Doyle
  Drake Dunn Evans Finch Ford Frost Gale Grant Gray Haas Hale Hart Hayes Holt Ito Ives Joshi Kane
  Keane Khan Kim Lamb Lane Levy Lund Marsh Mbeki Moss Nash Novak Oakes Okoro Page Park Patel Pike
  Quinn Reed Rossi Rowe Sato Shaw Silva Stone Swift Tate Thorn Usher Vance Vega Wade Webb Wolfe
  Wren Yang Yates Young Zane
  """.words()
  .map(word => copy word)

pub fn newcomer(use: Use, edit rng: Rng) -> Profile {
  kind: Kind = match use {
    :home => {
      standing: Standing = match rng.below(10) {
        0..=4 => :laborer
        5..=7 => :artisan
        else => :merchant
      }

      :household(standing, rng.between(1, 6))
    }
    :shop => :shop(Wares.all[rng.below(Wares.all.size)])
    :workshop => :workshop(Craft.all[rng.below(Craft.all.size)])
  }

  Profile { kind, surname: rng.below(surnames.size), luck: rng.between(-3, 3) }
}

pub fn Tenant.use(self) -> Use {
  match @profile.kind {
    :household(_, _) => :home
    :shop(_) => :shop
    :workshop(_) => :workshop
  }
}

// Nobody lives in a shop or a workshop.
pub fn Profile.people(self) -> Size {
  if @kind is :household(_, people) { people } else { 0 }
}

pub fn Tenant.name(self) -> Text {
  surname = surnames[@profile.surname]
  match @profile.kind {
    :household(_, _) => "{surname} household"
    :shop(wares) => "{surname}'s {wares.name}"
    :workshop(craft) => "{surname}'s {craft.name}"
  }
}

test "a newcomer is of the use that was asked for, and only a household has people" (
  seed: Int,
  use: Use,
) {
  var rng = random.new(seed)
  tenant = Tenant { id: 0, profile: newcomer(use, edit rng) }
  expect tenant.use() == use and (tenant.profile.people() > 0) == (use is :home)
}

expect Tenant { id: 0, profile: Profile { kind: :shop(:inn), surname: 0, luck: 0 } }.name()
  == "Abbot's inn"
