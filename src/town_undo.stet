// Takes back a stroke of the pen, without growing the town again.
part of town

// All that a stroke can change, as it was before. A year may have thousands of strokes, so this
// keeps much less than a whole town.
pub type Undo {
  pub readonly cell: Cell,
  ground: Ground,
  occupancy: Occupancy,
  pub readonly before: ProofOnly<Town>,
}

// A tenant who's turned out may move to any other plot, so then all of them are kept.
type Occupancy = vacant(Building?) | tenanted(Frozen<Plots>)

data Plots { book: Register, standing: [Building?; cell_count] }

// Call this just before `lay`.
pub fn Town.prepare_undo(self, cell: Cell) -> Undo {
  occupancy: Occupancy = if @register.tenancies[cell] is none {
    :vacant(@buildings[cell])
  } else {
    :tenanted(Frozen.of(Plots { book: @register, standing: @buildings }))
  }

  Undo { cell, ground: @land.grounds[cell], occupancy, before: proof_only(self) }
}

// The stroke has to be the latest change to the town that hasn't been taken back.
pub fn Town.take_back(edit self, undo: Undo) {
  proved require undo.fits(self)

  claim identical(self, undo.before)

  @land.restore(undo.cell, undo.ground)
  match undo.occupancy {
    :vacant(building) => @buildings[undo.cell] = building
    :tenanted(plots) => {
      @register = plots.book
      @buildings = plots.standing
    }
  }

  @survey = Frozen.of(Survey(@land, @register))
}

// `after` differs from the town before the stroke only in what this has kept.
pub spec fn Undo.fits(self, after: Town) -> Bool {
  after.seed == @before.seed
    and after.year == @before.year
    and after.land.landing == @before.land.landing
    and land.differ_just_at(after.land, @before.land, @cell)
    and @ground == @before.land.grounds[@cell]
    and match @occupancy {
      :vacant(building) => identical(after.register, @before.register) and every plot: Cell {
        @before.buildings[plot] == if plot == @cell { building } else { after.buildings[plot] }
      }
      :tenanted(plots) =>
        identical(plots.book, @before.register) and plots.standing == @before.buildings
    }
}
