// How the building on a plot follows its tenants: it rises, changes use, stands empty and falls.
import ./register { Tenancy }
import ./tenants { Use }

// How long an empty building lasts before the plot goes back to being a field.
const years_to_ruin = 15

const years_to_wear_out = 70

pub type Stories = Int where 1 <= it <= 3

// Its last tenant left in `until`, and the present use began in `replaced`. In between, the
// building stood empty.
pub data FormerUse { use: Use, until: Int, replaced: Int }

pub data Building {
  use: Use,
  stories: Stories,
  built: Int,
  former_use: FormerUse? = none,
  empty_since: Int? = none,
}

table stories_for(rent: Int) -> Stories {
  ..=29   => 1
  30..=44 => 2
  else    => 3
}

// Returns what stands on a plot, given what stood there before and who has it now. A tenant who
// signs a lease rebuilds if the building is worn out, or the rent calls for a taller one.
pub fn update(before: Building?, tenancy: Tenancy?, year: Int) -> Building? {
  claim if tenancy is some(held) {
    result is some(building)
      and building.use == held.tenant().use()
      and building.empty_since is none
  } else {
    result is none or (before is not none and result?.empty_since is not none)
  }

  held = tenancy else return decay(try before, year)
  (use, stories) = (held.tenant().use(), stories_for(held.rent))
  standing = before else return Building { use, stories, built: year }
  former_use = if use == standing.use {
    standing.former_use
  } else {
    FormerUse { use: standing.use, until: standing.empty_since else year, replaced: year }
  }

  is_worn_out = year - standing.built >= years_to_wear_out
  if held.since == year and (stories > standing.stories or is_worn_out) {
    return Building { use, stories, built: year, former_use }
  }

  Building { ..standing, use, former_use, empty_since: none }
}

// A tenant has a building of its own use, and one with no tenant stands empty.
pub spec fn suits(building: Building?, tenancy: Tenancy?) -> Bool {
  standing = building else return tenancy is none
  held = tenancy else return standing.empty_since is not none
  standing.use == held.tenant().use() and standing.empty_since is none
}

fn decay(building: Building, year: Int) -> Building? {
  emptied = building.empty_since else year
  if year - emptied >= years_to_ruin { none } else { Building { ..building, empty_since: emptied } }
}

pub table noun(use: Use, stories: Stories) -> Str {
  :home     | 1 => "Cottage"
  :home     | 2 => "House"
  :home     | _ => "Townhouse"
  :shop     | 1 => "Stall"
  :shop     | 2 => "Shop"
  :shop     | _ => "Emporium"
  :workshop | 1 => "Shed"
  :workshop | 2 => "Workshop"
  :workshop | _ => "Mill"
}
