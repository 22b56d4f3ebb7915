// One moment of a pour, and the step to the next. Each spoonful is followed from the cauldron to
// wherever it ends up, so the brief's rules can be claimed about every one of them.
import ./bowl { Bowl }
import ./cup { Cup }
import ./grid { Cell }
import ./ladle { Ladle }
import ./laws {
  dated_changes, drained_one, kept_serving, never_rose, obeyed_siphon, stayed_or_arrived,
  stayed_or_left, stayed_put, ticked, topped_up, traced_sources,
}
import ./parts { Part }
import ./plumbing { Plumbing }
import ./settling { all_moves_left, counted_down, is_punctual, made_headway }
import ./spoonful { Spoonful }
import ./staircase { guest_count }
import ./timing { gong, lull, ticks_per_cell, ticks_per_second, ticks_per_spoonful }
import ./vessel { Vessel }

// What has become of the soup that has reached a vessel. Its level is the rest.
pub data Account { reached: Int = 0, sent: Int = 0, let_past: Int = 0 }

pub type Pour {
  pub readonly now: Int = 0,
  pub readonly is_boiling: Bool = true,
  // All that the cauldron has lost, in the order that it left.
  pub readonly spoonfuls: List<Spoonful> = [],
  // The nine bowls in serving order, and then the cups and ladles in reading order.
  pub readonly vessels: List<Vessel> = [],
  pub readonly vessel_cells: List<Cell> = [],
  pub readonly accounts: List<Account> = [],
  // The leaky gutters that dripped their last spoonful, and so will carry their next.
  dripped: Set<Cell> = Set(),
}
  // The first nine vessels are the bowls.
  claim @vessels.size >= 9
  claim every index in 0..@vessels.size { (@vessels[index] is :bowl(_)) == (index < 9) }
  // A vessel's level is exactly the number of spoonfuls that are in it.
  claim every index in 0..@vessels.size {
    @vessels[index].level() == @spoonfuls.count(spoonful => spoonful.is_in(index))
  }
  // What has reached a vessel equals what it has sent, has let past and holds.
  claim @accounts.size == @vessels.size
  claim every index, account in @accounts {
    account.reached == account.sent + account.let_past + @vessels[index].level()
  }
  // Soup that a vessel holds is where that vessel hangs.
  claim every spoonful in @spoonfuls {
    if spoonful.whereabouts is :held(vessel) { @vessel_cells.get(vessel) == spoonful.cell }
  }
  claim every spoonful in @spoonfuls { spoonful.since <= @now }
  // Every spoonful is in a vessel, on its way or spilled.
  claim @spoonfuls.size
    == @vessels.sum(vessel => vessel.level())
      + @spoonfuls.count(spoonful => spoonful.is_moving())
      + @spoonfuls.count(spoonful => spoonful.is_spilled())
  // Nothing takes the lid off, or moves soup that has been spilled or served.
  claim every pub method {
    (if @is_boiling { old @is_boiling }) and stayed_put(old @spoonfuls, @spoonfuls)
  }
  claim every pub method { @vessel_cells == old @vessel_cells }

pub fn Pour.new(plumbing: Plumbing) -> Pour {
  // Each guest has their own bowl, and each siphon has the bend that the player chose for it.
  claim result.vessel_cells.size == result.vessels.size
  claim every guest in 0..9 {
    result.vessel_cells[guest] == plumbing.staircase.seats[guest].bowl
  }

  claim every index in 0..result.vessels.size {
    if result.vessels[index] is :cup(cup) {
      plumbing.parts.get(result.vessel_cells[index]) == Part.cup(cup.bend)
    }
  }

  // No cup or ladle is left out, and each has the player's setting.
  claim every cell, part in plumbing.parts {
    if part is :cup(_) | :ladle(_, _) {
      any index in 0..result.vessels.size {
        result.vessel_cells[index] == cell and is_made_from(result.vessels[index], part)
      }
    }
  }

  var vessels = List.filled(guest_count, Vessel.bowl(Bowl()))
  var vessel_cells = plumbing.staircase.seats.map(seat => seat.bowl)
  for (cell, part) in plumbing.in_order() {
    match part {
      :cup(bend) => vessels.push(:cup(Cup(bend)))
      :ladle(weight, _) => vessels.push(:ladle(Ladle(weight)))
      else => continue
    }

    vessel_cells.push(cell)
  }

  Pour { vessels, vessel_cells, accounts: List.filled(vessels.size, Account {}) }
}

spec fn is_made_from(vessel: Vessel, part: Part) -> Bool {
  match (vessel, part) {
    (:cup(cup), :cup(bend)) => cup.bend == bend
    (:ladle(ladle), :ladle(weight, _)) => ladle.weight == weight
    else => false
  }
}

pub fn Pour.step(edit self, plumbing: Plumbing) {
  claim @now == old @now + 1

  // The lid goes on as soon as every bowl has some soup, or after 32 seconds.
  claim @is_boiling
    == (old @is_boiling and is_anyone_waiting(self) and @now < 32 * ticks_per_second)

  // No soup vanishes, and a new spoonful comes on every fourth tick while the lid is off.
  spec before = old @spoonfuls.size
  claim @spoonfuls.size == before + (if @is_boiling and @now % 4 == 1 { 1 } else { 0 })
  claim never_rose(old @spoonfuls, @spoonfuls)
  claim dated_changes(old @spoonfuls, @spoonfuls, @now)
  claim traced_sources(old @spoonfuls, @spoonfuls)
  claim if @spoonfuls.size > before {
    @spoonfuls[before].cell.row > plumbing.staircase.spout.row and @spoonfuls[before].source is none
  }

  claim @vessels.size == old @vessels.size
  claim every index in 0..@vessels.size { obeyed_siphon(old @vessels[index], @vessels[index]) }
  claim Pour.drain_vessels.calls.size == 1
  claim every index in 0..@vessels.size { kept_serving(old @vessels[index], @vessels[index], @now) }

  // A pour that has settled would stay as it is, so there's nothing left to wait for.
  claim if has_settled(old self) {
    @spoonfuls == old @spoonfuls and @vessels == old @vessels and not @is_boiling
  }

  // Soup never hangs in the air, and under the lid a pour gets nearer its end (settling.stet).
  claim is_punctual(@spoonfuls, @now)
  claim if not old @is_boiling {
    made_headway(plumbing, old @spoonfuls, @spoonfuls)
      and if identical(@spoonfuls, old @spoonfuls) { counted_down(old @vessels, @vessels) }
  }

  @now += 1
  @drain_vessels(plumbing)
  @move_soup(plumbing)
  if @now >= gong or not @has_empty_bowl() { @is_boiling = false }
  if @is_boiling and @now % ticks_per_spoonful == 1 { @boil_over(plumbing.staircase.spout) }
}

spec fn is_anyone_waiting(pour: Pour) -> Bool {
  any guest in 0..9 { not has_soup(pour, guest) }
}

spec fn only_moved_soup(before: Pour, after: Pour) -> Bool {
  after.now == before.now
    and after.is_boiling == before.is_boiling
    and after.vessel_cells == before.vessel_cells
    and after.vessels.size == before.vessels.size
    and after.spoonfuls.size == before.spoonfuls.size
}

fn Pour.drain_vessels(edit self, plumbing: Plumbing) {
  claim only_moved_soup(old self, self)
  claim every index in 0..@vessels.size { ticked(old @vessels[index], @vessels[index]) }
  claim every index in 0..@spoonfuls.size {
    stayed_or_left(old @spoonfuls[index], @spoonfuls[index], old @vessels, @now)
  }

  claim made_headway(plumbing, old @spoonfuls, @spoonfuls)
  claim if identical(@spoonfuls, old @spoonfuls) { counted_down(old @vessels, @vessels) }

  // No running siphon is passed over.
  claim every index in 0..@vessels.size { drained_one(old @vessels[index], @vessels[index]) }

  for index in 0..@vessels.size { @drain(index, plumbing) }
}

fn Pour.drain(edit self, vessel: Int, plumbing: Plumbing) {
  if not @vessels[vessel].tick() { return }
  oldest = @spoonfuls.find_where(spoonful => spoonful.is_in(vessel)) else never
  @spoonfuls[oldest].leave_vessel(vessel, plumbing, @now)
  @accounts[vessel].sent += 1
}

fn Pour.move_soup(edit self, plumbing: Plumbing) {
  claim only_moved_soup(old self, self)
  claim every index in 0..@vessels.size { topped_up(old @vessels[index], @vessels[index], @now) }
  claim every index in 0..@spoonfuls.size {
    stayed_or_arrived(old @spoonfuls[index], @spoonfuls[index], @now)
  }

  claim made_headway(plumbing, old @spoonfuls, @spoonfuls)
  claim if identical(@spoonfuls, old @spoonfuls) { identical(@vessels, old @vessels) }
  claim is_punctual(@spoonfuls, @now)

  for index in 0..@spoonfuls.size {
    // This spares the prover a long search.
    invariant is_punctual(@spoonfuls[..index], @now)

    if not @spoonfuls[index].is_moving() { continue }
    if @now - @spoonfuls[index].since >= ticks_per_cell { @arrive(index, plumbing) }
  }
}

fn Pour.arrive(edit self, index: Int, plumbing: Plumbing) {
  proved require 0 <= index < @spoonfuls.size and @spoonfuls[index].is_moving()

  cell = @spoonfuls[index].cell
  if @vessel_cells.find(cell) is some(vessel) {
    @accounts[vessel].reached += 1
    if @vessels[vessel].receive(@now) { return @spoonfuls[index].land(:held(vessel), @now) }
    @accounts[vessel].let_past += 1
  }

  if plumbing.part_at(cell) is some(:leaky(_)) and not @dripped.has(cell) {
    @dripped.add(cell)
    @spoonfuls[index].fall(plumbing, @now)
  } else {
    @dripped.swap_remove(cell)
    @spoonfuls[index].flow(plumbing, @now)
  }
}

fn Pour.boil_over(edit self, spout: Cell) {
  @spoonfuls.push(Spoonful { cell: spout.below(), whereabouts: :moving(spout), since: @now })
}

pub fn Pour.bowl(self, guest: Int) -> Bowl {
  require 0 <= guest < guest_count
  claim never panics

  :bowl(bowl) = @vessels[guest] else panic("the first nine vessels are the bowls")
  bowl
}

fn Pour.has_empty_bowl(self) -> Bool {
  @vessels.any(vessel => vessel is :bowl(bowl) and bowl.level == 0)
}

// The lid is on, the last drop has landed, and every guest who has soup has taken it.
pub spec fn has_settled(pour: Pour) -> Bool {
  not pour.is_boiling
    and (every spoonful in pour.spoonfuls { spoonful.whereabouts is not :moving(_) })
    and every vessel in pour.vessels {
      match vessel {
        :cup(cup) => not cup.is_running
        :ladle(ladle) => not ladle.is_tipped
        :bowl(bowl) => bowl.level == 0 or bowl.is_lifted
      }
    }
}

pub fn Pour.is_over(self) -> Bool {
  claim result == has_settled(self)

  not @is_boiling
    and not @spoonfuls.any(spoonful => spoonful.is_moving())
    and @vessels.all(vessel => vessel.is_still())
}

// The totals that the page shows.
pub data Ledger { boiled_over: Int = 0, in_vessels: Int = 0, on_its_way: Int = 0, spilled: Int = 0 }

pub fn Pour.ledger(self) -> Ledger {
  claim result.boiled_over == result.in_vessels + result.on_its_way + result.spilled
  claim result.boiled_over == @spoonfuls.size
  claim result.in_vessels == @spoonfuls.count(spoonful => spoonful.whereabouts is :held(_))
  claim result.on_its_way == @spoonfuls.count(spoonful => spoonful.whereabouts is :moving(_))
  claim result.spilled == @spoonfuls.count(spoonful => spoonful.whereabouts is :spilled)

  Ledger {
    boiled_over: @spoonfuls.size,
    in_vessels: @vessels.sum(vessel => vessel.level()),
    on_its_way: @spoonfuls.count(spoonful => spoonful.is_moving()),
    spilled: @spoonfuls.count(spoonful => spoonful.is_spilled()),
  }
}

// Every moment of a pour, from the dry stairs until the last drop has settled. A moment's position
// in the list is its tick.
pub fn record(plumbing: Plumbing) -> List<Pour> {
  claim terminates
  claim result.size > 0 and result[0].spoonfuls.is_empty() and result[0].is_boiling
  claim every tick in 0..result.size { result[tick].now == tick }
  claim every tick in 0..result.size { has_settled(result[tick]) == (tick == result.size - 1) }
  claim has_true_arrivals(result[result.size - 1], result)

  // It starts from this plumbing, and the rules hold from each moment that's shown to the next.
  claim identical(result[0], Pour(plumbing))
  claim every tick in 1..result.size { followed_rules(result[tick - 1], result[tick]) }

  // No spoonful ends up higher than it was at any moment.
  claim every moment in result {
    never_rose(moment.spoonfuls, result[result.size - 1].spoonfuls)
  }

  var pour = Pour(plumbing)
  var moments: List<Pour> = [pour]

  // Within this many ticks, some soup moves on or else the pour is over.
  spec var patience = lull
  while not pour.is_over() {
    decreases (
      if pour.is_boiling { gong - pour.now } else { 0 },
      all_moves_left(plumbing, pour.spoonfuls),
      patience,
    )
    invariant if pour.is_boiling { pour.now < gong }
    invariant every vessel in pour.vessels { vessel.wait() <= patience }
    invariant every spoonful in pour.spoonfuls { spoonful.since + lull <= pour.now + patience }
    invariant moments.size > 0 and identical(moments[moments.size - 1], pour)
    invariant has_true_arrivals(pour, moments)
    invariant every moment in moments { never_rose(moment.spoonfuls, pour.spoonfuls) }

    spec before = pour
    pour.step(plumbing)
    spec patience = if before.is_boiling or not identical(pour.spoonfuls, before.spoonfuls) {
      lull
    } else {
      patience - 1
    }

    moments.push(pour)
  }

  moments
}

spec fn followed_rules(before: Pour, after: Pour) -> Bool {
  never_rose(before.spoonfuls, after.spoonfuls)
    and after.vessels.size == before.vessels.size
    and every index in 0..after.vessels.size {
      obeyed_siphon(before.vessels[index], after.vessels[index])
    }
}

// Each bowl was empty until the tick that `ending` gives as its arrival. It has had soup since, and
// has given that same tick all along.
pub spec fn has_true_arrivals(ending: Pour, moments: [Pour]) -> Bool {
  every guest in 0..9 {
    arrival = ending.bowl(guest).arrival
    (if arrival is some(first) { 0 < first < moments.size }) and every tick in 0..moments.size {
      has_soup(moments[tick], guest) == (arrival is some(first) and first <= tick)
        and if has_soup(moments[tick], guest) { moments[tick].bowl(guest).arrival == arrival }
    }
  }
}

pub spec fn has_soup(pour: Pour, guest: Int) -> Bool {
  pour.vessels.get(guest) is some(:bowl(bowl)) and bowl.level > 0
}
