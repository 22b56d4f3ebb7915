// A plain model of a pour, from the rules in README.md. It has its own numbers and its own
// routing, and each drop carries its own path, so keep it apart from the code that it checks.
import ./bench { Meddling, meddled }
import ./castle { SupperIndex, supper_count, suppers }
import ./grid { Cell, Side }
import ./plumbing { Plumbing }
import ./pour { Account, Pour }
import ./replay { Replay }
import ./trail { Trail }

// Soup that left the cauldron first goes first, out of a vessel or into a cell.
data Drop { born: Int, cell: Cell, path: List<Cell> }

data Tank { drops: List<Drop> = [], is_emptying: Bool = false, last_wet: Int = 0 }

type Model {
  plumbing: Plumbing,
  now: Int = 0,
  has_lid: Bool = false,
  // For each tick to come, the drops that reach their next cells then.
  due: Map<Int, List<Drop>> = Map(),
  tanks: Map<Cell, Tank> = Map(),
  spilled: List<Drop> = [],
  // How much has come to each cell, been let out there, and been turned away.
  visits: Map<Cell, Int> = Map(),
  sent: Map<Cell, Int> = Map(),
  refused: Map<Cell, Int> = Map(),
}

fn toward(cell: Cell, side: Side, down: Int = 0) -> Cell {
  Cell(if side == :left { cell.column - 1 } else { cell.column + 1 }, cell.row + down)
}

fn Model.is_blocked(self, cell: Cell) -> Bool {
  stairs = @plumbing.staircase
  near = toward(stairs.spout, stairs.cauldron_side)
  far = toward(near, stairs.cauldron_side)
  if cell.row <= 1 and (cell.column == near.column or cell.column == far.column) { return true }
  cell.column < 0 or cell.column > 20 or cell.row >= stairs.floors[cell.column]
}

fn Model.tank(self, cell: Cell) -> Tank { @tanks.get(cell) else Tank {} }

fn Model.send(edit self, drop: Drop, cell: Cell) {
  @due.get_or_insert(@now + 3, []).push(Drop { ..drop, cell, path: drop.path + [cell] })
}

fn Model.fall(edit self, drop: Drop) {
  below = Cell(drop.cell.column, drop.cell.row + 1)
  if @is_blocked(below) { @spilled.push(drop) } else { @send(drop, below) }
}

fn Model.refuse(edit self, drop: Drop) {
  @refused.get_or_insert(drop.cell, 0) += 1
  @fall(drop)
}

fn Model.slide(edit self, drop: Drop, side: Side) {
  next = toward(drop.cell, side)
  slopes_back = @plumbing.parts.get(next) is some(:gutter(other) | :leaky(other)) and other != side
  if slopes_back or @is_blocked(next) { @fall(drop) } else { @send(drop, next) }
}

fn Model.let_out(edit self, cell: Cell) {
  var tank = @tank(cell)
  if not tank.is_emptying { return }
  tank.drops.sort_by(drop => -drop.born)
  oldest = tank.drops.pop()
  if oldest is not none { @sent.get_or_insert(cell, 0) += 1 }
  if @plumbing.parts.get(cell) is some(:ladle(_, side)) {
    lip = toward(cell, side, down: 1)
    match oldest {
      none => tank.is_emptying = @now - tank.last_wet < 10
      some(drop) => if @is_blocked(lip) { @fall(drop) } else { @send(drop, lip) }
    }
  } else {
    tank.is_emptying = tank.drops.size > 0
    @fall(oldest else panic("a dry siphon is running"))
  }

  @tanks[cell] = tank
}

fn Model.fill(edit self, drop: Drop, empties_at: Int?) {
  edit tank = @tanks.get_or_insert(drop.cell, Tank {})
  tank.drops.push(drop)
  tank.last_wet = @now
  if tank.drops.size == empties_at { tank.is_emptying = true }
}

fn Model.reach(edit self, drop: Drop) {
  cell = drop.cell
  tank = @tank(cell)
  level = tank.drops.size
  @visits.get_or_insert(cell, 0) += 1
  match @plumbing.parts.get(cell) {
    some(:cup(bend)) => if level < 20 { @fill(drop, bend) } else { @refuse(drop) }
    some(:ladle(weight, _)) if not tank.is_emptying => @fill(drop, weight)
    some(:ladle(_, _)) => {
      @tanks[cell] = Tank { ..tank, last_wet: @now }
      @refuse(drop)
    }
    some(:gutter(side)) => @slide(drop, side)
    some(:leaky(side)) => {
      if (@visits.get(cell) else 0) % 2 == 1 { @fall(drop) } else { @slide(drop, side) }
    }
    none => {
      is_bowl = @plumbing.staircase.seats.any(seat => seat.bowl == cell)
      is_taken = level > 0 and @now - tank.last_wet >= 10
      if is_bowl and not is_taken and level < 10 { @fill(drop, none) } else { @refuse(drop) }
    }
  }
}

fn Model.step(edit self) {
  @now += 1
  for cell in @tanks.keys() { @let_out(cell) }
  for drop in (@due.swap_remove(@now) else []).sorted_by(drop => drop.born) { @reach(drop) }
  spout = @plumbing.staircase.spout
  all_have_soup = @plumbing.staircase.seats.all(seat => @tank(seat.bowl).drops.size > 0)
  if all_have_soup or @now == 480 { @has_lid = true }
  if not @has_lid and @now % 4 == 1 { @fall(Drop { born: @now, cell: spout, path: [spout] }) }
}

// How many of the drops in a guest's bowl or on their slippers have been in each cell.
fn Model.trail(self, guest: Int) -> Map<Cell, Int> {
  seat = @plumbing.staircase.seats[guest]
  on_slippers = @spilled.filter(drop => drop.cell == seat.bowl or drop.cell == seat.guest)
  var counts = Map<Cell, Int>()
  for drop in @tank(seat.bowl).drops + on_slippers {
    for cell in drop.path { counts.get_or_insert(cell, 0) += 1 }
  }

  counts
}

fn Model.account(self, cell: Cell) -> Account {
  Account {
    reached: @visits.get(cell) else 0,
    sent: @sent.get(cell) else 0,
    let_past: @refused.get(cell) else 0,
  }
}

fn expect_agreement(plumbing: Plumbing) {
  var model = Model { plumbing }, pour = Pour(plumbing)
  while not pour.is_over() {
    model.step()
    pour.step(plumbing)
    levels = pour.vessels.map(vessel => vessel.level())
    expect levels == pour.vessel_cells.map(cell => model.tank(cell).drops.size)
    expect pour.accounts == pour.vessel_cells.map(cell => model.account(cell))
    expect pour.is_boiling == not model.has_lid
  }

  var puddles = Map<Cell, Int>()
  for spoonful in pour.spoonfuls {
    if spoonful.is_spilled() { puddles.get_or_insert(spoonful.cell, 0) += 1 }
  }

  var modeled = Map<Cell, Int>()
  for drop in model.spilled { modeled.get_or_insert(drop.cell, 0) += 1 }
  expect puddles == modeled and model.due.is_empty()
}

test "each staircase pours as the model does, as it's drawn and as it's found" {
  supper = suppers[each(0..supper_count)]
  expect_agreement(each(supper.solution, supper.as_found()))
}

test "a drawing with any changes pours as the model does" (
  supper: SupperIndex,
  meddling: Meddling,
) {
  set_time_limit(120s)
  expect_agreement(meddled(supper, meddling))
}

// The model has only got as far as this tick, so it can't give away what comes after.
fn expect_trails(model: Model, replay: Replay) {
  for guest in 0..9 {
    trail = Trail(replay, model.now, guest)
    expect Map.of(trail.cells.keys(), cell => (cell, trail.count(cell))) == model.trail(guest)
  }
}

test "at every tick, each guest's trail is the model's" {
  set_time_limit(120s)
  replay = Replay(suppers[each(0..supper_count)].as_found())
  var model = Model { plumbing: replay.plumbing }
  for _ in replay.moments {
    expect_trails(model, replay)
    model.step()
  }
}

test "in a drawing with any changes, each guest's trail is the model's at any tick and at the end" (
  supper: SupperIndex,
  meddling: Meddling,
  ticks_left: u8,
) {
  set_time_limit(120s)
  replay = Replay(meddled(supper, meddling))
  var model = Model { plumbing: replay.plumbing }
  for tick in [replay.last_tick() - ticks_left, replay.last_tick()] {
    while model.now < tick { model.step() }
    expect_trails(model, replay)
  }
}
