// What the player is looking at and doing. This module knows nothing about the screen or the keys.
import ./grid { Cell, Direction }
import ./land { Refusal, Work }
import ./lenses { Lens, Reading }
import ./tenants { Tenant }
import ./timeline { Timeline, Toward }
import ./town { Town }

// Why the pen has left the cell under the cursor as it was.
pub type Obstacle = refused(Refusal) | occupied(Tenant)

pub table Speed | year_length: Duration | faster: Speed | slower: Speed {
  slow          | 1500ms                | :normal       | :slow
  normal        | 600ms                 | :fast         | :slow
  fast          | 150ms                 | :fast         | :normal
}

pub type Dialog = inspection | comparison | help | quit

// What a key has to say, when the screen wouldn't show it otherwise.
pub type Notice = no_works | not_her_town | chosen(year: Int) | taken_back(Cell) | no_strokes

pub type App {
  pub readonly timeline: Timeline,
  pub readonly is_twin_shown: Bool = false,
  pub readonly cursor: Cell,
  // While it's down, each cell that the cursor enters is worked on.
  pub readonly pen: Work? = none,
  pub readonly is_running: Bool = false,
  pub speed: Speed = :normal,
  pub lens: Lens? = none,  // With none, the map is colored by use.
  pub dialog: Dialog? = none,
  pub notice: Notice? = none,
  bank_pen: Work = :road,  // what the pen goes back to at the end of a bridge
}
  claim if @is_twin_shown { @timeline.twin is not none and @pen is none }

  // Only these move the cursor or put a pen down.
  claim every method except [move, toggle_pen, take_back] {
    @cursor == old @cursor and (@pen is none or @pen == old @pen)
  }

  // Enter, `u` and the years aside, her town changes only under a pen that's put down or moved, and
  // that turns nobody out. So looking and comparing never change it.
  claim every pub method except [clear_plot, take_back, run_years] {
    if @pen is not none and (@pen != old @pen or @cursor != old @cursor) {
      identical(@timeline.town.register, (old @timeline).town.register)
    } else {
      timeline.is_untouched(old @timeline, @timeline)
    }
  }

  // Nothing else disturbs the works that `u` goes back to.
  claim every method except [step_works, run_years] {
    @timeline.chosen_before_strokes() == (old @timeline).chosen_before_strokes()
  }

pub fn App.new(seed: Int) -> App {
  start = Timeline(seed)
  App { cursor: start.town.land.landing, timeline: start }
}

// The cursor stops at the edge of the map, and at an obstacle to the pen.
pub fn App.move(edit self, direction: Direction, steps: Int) {
  claim if (old @pen) is none { timeline.is_untouched(old @timeline, @timeline) }

  for done in 0..steps {
    // The cursor never comes back to where it began.
    invariant @cursor == old @cursor + done * cell_step(direction)

    was_wet = @timeline.town.land.grounds[@cursor].is_wet
    @cursor = grid.neighbor(@cursor, direction) else return
    if @pen == :bridge and was_wet and not @timeline.town.land.grounds[@cursor].is_wet {
      @pen = @bank_pen
    }

    @use_pen()
    if @obstacle() is not none { return }
  }
}

spec fn cell_step(direction: Direction) -> Int {
  match direction {
    :north => -grid.columns
    :east => 1
    :south => grid.columns
    :west => -1
  }
}

// Puts this pen down, or lifts it if it's down already.
pub fn App.toggle_pen(edit self, work: Work) {
  claim if old @is_twin_shown { identical(self, App { ..old self, notice: @notice }) }

  if @is_twin_shown {
    @notice = :not_her_town
    return
  }

  @pen = if @pen == work { none } else { work }
  @is_running = false  // or houses would spring up in front of the pen
  if work is :road | :footpath { @bank_pen = work }
  @use_pen()
}

pub fn App.lift_pen(edit self) { @pen = none }

pub fn App.obstacle(self) -> Obstacle? {
  _ = land.after_work(@timeline.town.land.grounds[@cursor], try @pen) catch refusal {
    return if refusal is :no_change { none } else { :refused(refusal) }
  }

  :occupied(try @timeline.town.register.tenant(@cursor))
}

// The pen never turns a tenant out by itself.
fn App.use_pen(edit self) {
  claim if (old @pen) is none { identical(self, old self) }

  if @obstacle() is none { @lay_here() }
}

// Turns out the tenant who's in the way of the pen, if there is one.
pub fn App.clear_plot(edit self) {
  claim if (old @pen) is none { identical(self, old self) }

  if @obstacle() is some(:occupied(_)) { @lay_here() }
}

fn App.lay_here(edit self) {
  claim if @pen is some(used) {
    timeline.is_laid(old @timeline, @timeline, @cursor, used)
  } else {
    identical(self, old self)
  }

  if @pen is some(work) { @timeline.lay(@cursor, work) }
}

// Takes back the latest stroke of the present year, and goes to its cell with the pen lifted.
pub fn App.take_back(edit self) {
  claim if not old @is_twin_shown and (old @timeline).cell_to_take_back() is some(cell) {
    timeline.is_taken_back(old @timeline, @timeline) and @cursor == cell and @pen is none
  } else {
    identical(self, App { ..old self, notice: @notice })
  }

  claim timeline.keeps_earlier_years(old @timeline, @timeline)

  // She waits only if it chooses other works.
  claim if @timeline.twin?.works_year == (old @timeline).twin?.works_year {
    Town.run_year never called
  }

  if @is_twin_shown {
    @notice = :not_her_town
    return
  }

  @cursor = @timeline.take_back() else {
    @notice = :no_strokes
    return
  }

  @pen = none
  @notice = :taken_back(@cursor)
}

// Returns whether any works are chosen, and tells the player if not.
fn App.ask_for_works(edit self) -> Bool {
  if @timeline.chosen is none { @notice = :no_works }
  @timeline.chosen is not none
}

pub fn App.step_works(edit self, toward: Toward) {
  claim timeline.is_rechosen(old @timeline, @timeline)

  // She waits for none of the years that she passes through, however old the town is.
  claim Town.run_year never called
  claim Town.lay never called

  if not @ask_for_works() { return }
  @timeline.step_works(toward)
  if not @is_twin_shown and @timeline.chosen is some(year) { @notice = :chosen(year) }
}

pub fn App.grow_twin(edit self) {
  claim timeline.is_caught_up(old @timeline, @timeline)
  claim identical(self, App { ..old self, timeline: @timeline })

  @timeline.grow_twin()
}

pub fn App.switch_towns(edit self) {
  if not @ask_for_works() { return }
  @pen = none
  @is_twin_shown = not @is_twin_shown
}

pub fn App.open_comparison(edit self) {
  if @ask_for_works() { @dialog = :comparison }
}

pub fn App.shown_town(self) -> read Town {
  if @is_twin_shown and @timeline.twin is some(twin) { twin.town } else { @timeline.town }
}

pub fn App.toggle_running(edit self) {
  @pen = none
  @is_running = not @is_running
}

pub fn App.run_years(edit self, count: Size) {
  claim timeline.is_older(old @timeline, @timeline, count)

  @pen = none
  @timeline.run_years(count)
}

// Returns what the lens shows for a cell.
pub fn App.measure(self, cell: Cell) -> Reading? {
  @lens?.measure(@shown_town(), @timeline.town, @timeline.twin, cell)
}

// The landing is the only way that's there from the start.
pub fn App.has_laid_ways(self) -> Bool {
  @timeline.town.land.grounds.count(ground => ground.is_way) > 1
}

pub fn App.has_town_to_lose(self) -> Bool {
  @has_laid_ways() or @timeline.town.year > town.first_year
}
