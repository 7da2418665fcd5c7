// What the player is looking at and doing. This module knows nothing about the screen or the keys.
import ./grid { Cell, Direction }
import ./history { Event, Twin }
import ./land { Land, Refusal, Work }
import ./lenses { Lens, Reading }
import ./tenants { Tenant }
import ./town { Town, Undo }

// Why the pen has left the cell under the cursor as it was.
pub type Obstacle = refused(Refusal) | occupied(Tenant)

pub table Speed | year_length: Duration | faster: Speed | slower: Speed {
  slow          | 1500ms                | :normal       | :slow
  normal        | 600ms                 | :fast         | :slow
  fast          | 150ms                 | :fast         | :normal
}

pub type Dialog = inspection | comparison | help | quit

// What a key has to say, when the screen wouldn't show it otherwise.
pub type Notice = no_works | not_her_town | chosen(year: Int) | taken_back(Cell) | no_strokes

pub type Toward = earlier | later

pub type App {
  pub readonly town: Town,
  pub readonly chosen: Int? = none,  // the year of the chosen works
  // There's none until there are works. It's boxed, since two towns are too much for the stack.
  // After `step_works` it's still the twin of the earlier choice, until `grow_twin`. So whatever
  // shows it has to name it by its own `works_year`.
  pub readonly twin: Box<Twin>? = none,
  pub readonly is_twin_shown: Bool = false,
  pub readonly cursor: Cell,
  // While it's down, each cell that the cursor enters is worked on.
  pub readonly pen: Work? = none,
  pub readonly is_running: Bool = false,
  pub speed: Speed = :normal,
  pub lens: Lens? = none,  // With none, the map is colored by use.
  pub dialog: Dialog? = none,
  pub notice: Notice? = none,
  pub keys_pressed: Int = 0,  // so that each key's notice has a timer of its own
  bank_pen: Work = :road,     // what the pen goes back to at the end of a bridge
  events: List<Event> = [],
  undos: List<Undo> = [],  // one for each of this year's strokes
  // The twin from just before this year's first stroke. It's kept because taking that stroke back
  // has to be instant if she has since chosen the same works again.
  earlier_twin: Box<Twin>? = none,
}
  claim are_grown(@town, @twin, @events)
  claim (@chosen is none) == (@twin is none)

  // Each of this year's strokes can be taken back, as far as the twin from before the first.
  claim history.are_strokes_before(@events, @town.year + 1)
  claim history.are_undoable(@town.seed, @events, @town.year, @undos)
  claim if not @undos.is_empty() {
    is_twin(@earlier_twin, @town.seed, history.before_strokes(@events, @undos.size))
  }

  // The works that were chosen before a year's first stroke are remembered, whatever she does next.
  claim every method except [step_works, run_years] {
    chosen_before_strokes(@chosen, @earlier_twin, @undos)
      == chosen_before_strokes(old @chosen, old @earlier_twin, old @undos)
  }

  // Looking and comparing never change her town. While the twin is shown, only the years do.
  claim if @is_twin_shown { @twin is not none and @pen is none }
  claim every method except [
    move,
    toggle_pen,
    use_pen,
    clear_plot,
    lay_here,
    take_back,
    run_years,
  ] { identical(@town, old @town) and @events == old @events }

  claim every method except [run_years] {
    if old @is_twin_shown { identical(@town, old @town) }
  }

  // Only a pen that's down changes the ways, or taking back what it did.
  claim every method except [toggle_pen, take_back] {
    if (old @pen) is none { @town.land == (old @town).land }
  }

  // Only Enter and the passing of years turn anyone out. Taking a stroke back may bring them home.
  claim every method except [clear_plot, lay_here, take_back, run_years] {
    identical(@town.register, (old @town).register)
  }

// Her town is the one that all of the events grow, and the twin lacks just the works that it names.
spec fn are_grown(hers: Town, twin: Box<Twin>?, events: [Event]) -> Bool {
  identical(some(hers), history.her_town_after(hers.seed, events))
    and is_twin(twin, hers.seed, events)
}

spec fn is_twin(twin: Box<Twin>?, seed: Int, events: [Event]) -> Bool {
  if twin is some(other) {
    identical(some(other.town), history.twin_after(seed, events, other.works_year))
  }
}

spec fn chosen_before_strokes(chosen: Int?, earlier: Box<Twin>?, undos: [Undo]) -> Int? {
  if undos.is_empty() { chosen } else { earlier?.works_year }
}

pub fn App.new(seed: Int) -> App {
  start = Town(seed, Land(seed))
  App { cursor: start.land.landing, town: start }
}

// The cursor stops at the edge of the map, and at an obstacle to the pen.
pub fn App.move(edit self, direction: Direction, steps: Int) {
  claim if (old @pen) is none { identical(@town, old @town) and @events == old @events }

  for _ in 0..steps {
    was_wet = @town.land.grounds[@cursor].is_wet
    @cursor = grid.neighbor(@cursor, direction) else return
    if @pen == :bridge and was_wet and not @town.land.grounds[@cursor].is_wet { @pen = @bank_pen }
    @use_pen()
    if @obstacle() is not none { return }
  }
}

// Puts this pen down, or lifts it if it's down already.
pub fn App.toggle_pen(edit self, work: Work) {
  if @is_twin_shown {
    @notice = :not_her_town
    return
  }

  @pen = if @pen == work { none } else { work }
  @is_running = false  // or houses would spring up in front of the pen
  if work is :road | :footpath { @bank_pen = work }
  @use_pen()
}

pub fn App.lift_pen(edit self) { @pen = none }

pub fn App.obstacle(self) -> Obstacle? {
  _ = land.after_work(@town.land.grounds[@cursor], try @pen) catch refusal {
    return if refusal is :no_change { none } else { :refused(refusal) }
  }

  :occupied(try @town.register.tenant(@cursor))
}

// The pen never turns a tenant out by itself.
fn App.use_pen(edit self) {
  claim if (old @pen) is none { identical(self, old self) }

  if @obstacle() is none { @lay_here() }
}

// Turns out the tenant who's in the way of the pen, if there is one.
pub fn App.clear_plot(edit self) {
  if @obstacle() is some(:occupied(_)) { @lay_here() }
}

fn App.lay_here(edit self) {
  // It's a stroke just if it changes the ground, and any stroke chooses the latest works. Otherwise
  // it's a pass, which changes neither her town nor the choice.
  claim if @pen is not some(used) {
    identical(self, old self)
  } else if @town.land.grounds[@cursor] == (old @town).land.grounds[@cursor] {
    @events == old @events + [Event.pass(@town.year, @cursor, used)]
      and identical(@town, old @town)
      and @chosen == old @chosen
  } else {
    @events == old @events + [Event.stroke(@town.year, @cursor, used)]
      and @chosen == @town.year
      and @twin?.works_year == @chosen
  }

  work = @pen else return
  @grow_twin()  // It may be kept for `take_back`.
  (year, before) = (@town.year, copy @town)
  is_first = not history.has_works(@events, year)
  @town.lay(@cursor, work) catch refusal {
    if refusal is not :no_change { panic("any other refusal is an obstacle") }
    @events.push(:pass(year, @cursor, work))
    proof history.keeps_twins_past(@town.seed, @events, @chosen else year)
    if not is_first and edit @twin is some(twin) { twin.lay(year, @cursor, work) }
    return
  }

  @events.push(:stroke(year, @cursor, work))
  proof history.keeps_twins_past(@town.seed, @events, year)
  @undos.push(before.prepare_undo(@cursor))
  @chosen = year
  if is_first {
    // Until a year's first stroke her town is its own twin, so there's no need to grow one.
    proof history.without_no_works(@town.seed, old @events, old @events, year)
    @earlier_twin = @twin.take()
    @twin = Box.of(Twin { works_year: year, town: before })
  } else if @twin?.works_year != year {
    @twin = Box.of(Twin(@town.seed, @events, year))
  }
}

// Takes back the latest stroke of the present year, along with any passes since.
pub fn App.take_back(edit self) {
  // The stroke leaves the record, so both towns are as if it had never been made.
  claim if not old @is_twin_shown
      and history.latest_stroke(old @events) is some(at)
      and (old @events)[at] is :stroke(year, cell, _)
      and year == (old @town).year {
    @events == (old @events)[..at]
      and land.differ_just_at(@town.land, (old @town).land, cell)
      and @cursor == cell
      and @pen is none
      and @twin?.works_year == @chosen
      and @chosen
        == if history.has_works(@events, year) {
          some(year)
        } else {
          (old @earlier_twin)?.works_year
        }
  } else {
    identical(self, App { ..old self, notice: @notice })
  }

  // Growing a town takes seconds, so it's done only to choose other works.
  claim if @twin?.works_year == (old @twin)?.works_year { Town.run_year never called }

  // The past is never rewritten.
  claim @town.year == (old @town).year
  claim every at, event in old @events {
    (event is :stroke(year, _, _) | :pass(year, _, _) and year == @town.year)
      or @events.get(at) == some(event)
  }

  if @is_twin_shown {
    @notice = :not_her_town
    return
  }

  undo = @undos.pop() else {
    @notice = :no_strokes
    return
  }

  stroke_at = history.latest_stroke(@events) else panic("each undo has its stroke")
  proof history.back_to_stroke(@town.seed, @events, @town.year, old @undos, stroke_at)
  @town.take_back(undo)
  @events.truncate(stroke_at)
  @pen = none
  @cursor = undo.cell
  @notice = :taken_back(undo.cell)
  if @undos.is_empty() {
    @twin = @earlier_twin.take()
  } else if @twin?.works_year != @town.year {
    @twin = Box.of(Twin(@town.seed, @events, @town.year))
  }

  @chosen = @twin?.works_year
}

// Returns the year of the chosen works, or else tells the player that there are none.
fn App.ask_for_works(edit self) -> Int? {
  if @chosen is none { @notice = :no_works }
  @chosen
}

// Chooses the nearest year that has works, and stops at the ends.
pub fn App.step_works(edit self, toward: Toward) {
  claim identical(@earlier_twin, old @earlier_twin)

  // She waits for none of the years that she passes through, however old the town is.
  claim Town.run_year never called
  claim Town.lay never called

  chosen = @ask_for_works() else return
  years = history.stroke_years(@events)
  next = match toward {
    :earlier => years.last_where(year => year < chosen) else chosen
    :later => years.first_where(year => year > chosen) else chosen
  }

  @chosen = next
  if not @is_twin_shown { @notice = :chosen(next) }
}

pub fn App.is_twin_behind(self) -> Bool { @twin?.works_year != @chosen }

// Grows the twin of the chosen works, unless it's there already. That takes seconds in an old town.
pub fn App.grow_twin(edit self) {
  claim @twin?.works_year == @chosen
  claim identical(self, App { ..old self, twin: @twin })

  if @is_twin_behind() and @chosen is some(year) { @twin = Box.of(Twin(@town.seed, @events, year)) }
}

pub fn App.switch_towns(edit self) {
  if @ask_for_works() is none { return }
  @pen = none
  @is_twin_shown = not @is_twin_shown
}

pub fn App.open_comparison(edit self) {
  if @ask_for_works() is not none { @dialog = :comparison }
}

pub fn App.shown_town(self) -> read Town {
  if @is_twin_shown and @twin is some(twin) { twin.town } else { @town }
}

pub fn App.toggle_running(edit self) {
  @pen = none
  @is_running = not @is_running
}

pub fn App.run_years(edit self, count: Size) {
  claim @town.land == (old @town).land
  claim @events == old @events + List.filled(count, Event.new_year)
  claim @twin?.works_year == (old @twin)?.works_year and @chosen == old @chosen

  @pen = none
  for done in 0..count {
    invariant @events == old @events + List.filled(done, Event.new_year)
    invariant are_grown(@town, @twin, @events)
    invariant history.are_strokes_before(@events, @town.year + 1)

    @town.run_year()
    if edit @twin is some(twin) { twin.town.run_year() }
    @events.push(:new_year)
    proof history.keeps_twins_past(@town.seed, @events, @twin?.works_year else @town.year)
    @undos.clear()
    @earlier_twin = none
  }
}

// Returns what the lens shows for a cell.
pub fn App.measure(self, cell: Cell) -> Reading? {
  @lens?.measure(@shown_town(), @town, @twin, cell)
}

pub fn App.next_lens(edit self) {
  @lens = Lens.all.get(if @lens is some(lens) { Int(lens) + 1 } else { 0 })
}

// The landing is the only way that's there from the start.
pub fn App.has_laid_ways(self) -> Bool { @town.land.grounds.count(ground => ground.is_way) > 1 }

pub fn App.has_town_to_lose(self) -> Bool { @has_laid_ways() or @town.year > town.first_year }
