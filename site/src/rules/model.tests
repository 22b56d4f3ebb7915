// A plain model of a pour, from the rules in README.md. It only counts soup, and has its own
// numbers and its own routing, so keep it apart from the code that it checks.
import ./bench { Meddling, meddled }
import ./castle { SupperIndex, supper_count, suppers }
import ./grid { Cell, Side }
import ./plumbing { Plumbing }
import ./pour { Account, Pour }

data Tank { level: Int = 0, is_emptying: Bool = false, last_wet: Int = 0 }

type Model {
  plumbing: Plumbing,
  now: Int = 0,
  has_lid: Bool = false,
  // For each tick to come, the cell that each moving spoonful reaches then.
  due: Map<Int, List<Cell>> = Map(),
  tanks: Map<Cell, Tank> = Map(),
  puddles: Map<Cell, Int> = Map(),
  // How much has come to each cell, been let out there, and been turned away.
  visits: Map<Cell, Int> = Map(),
  sent: Map<Cell, Int> = Map(),
  refused: Map<Cell, Int> = Map(),
}

fn toward(cell: Cell, side: Side, down: Int = 0) -> Cell {
  Cell(if side == :left { cell.column - 1 } else { cell.column + 1 }, cell.row + down)
}

fn Model.is_blocked(self, cell: Cell) -> Bool {
  stairs = @plumbing.staircase
  near = toward(stairs.spout, stairs.cauldron_side)
  far = toward(near, stairs.cauldron_side)
  if cell.row <= 1 and (cell.column == near.column or cell.column == far.column) { return true }
  cell.column < 0 or cell.column > 20 or cell.row >= stairs.floors[cell.column]
}

fn Model.tank(self, cell: Cell) -> Tank { @tanks.get(cell) else Tank {} }

fn Model.send(edit self, cell: Cell) { @due.get_or_insert(@now + 3, []).push(cell) }

fn Model.drop_from(edit self, cell: Cell) {
  below = Cell(cell.column, cell.row + 1)
  if @is_blocked(below) { @puddles.get_or_insert(cell, 0) += 1 } else { @send(below) }
}

fn Model.refuse(edit self, cell: Cell) {
  @refused.get_or_insert(cell, 0) += 1
  @drop_from(cell)
}

fn Model.slide(edit self, cell: Cell, side: Side) {
  next = toward(cell, side)
  slopes_back = @plumbing.parts.get(next) is some(:gutter(other) | :leaky(other)) and other != side
  if slopes_back or @is_blocked(next) { @drop_from(cell) } else { @send(next) }
}

fn Model.let_out(edit self, cell: Cell) {
  var tank = @tank(cell)
  if not tank.is_emptying { return }
  if @plumbing.parts.get(cell) is some(:ladle(_, side)) {
    lip = toward(cell, side, down: 1)
    if tank.level == 0 {
      tank.is_emptying = @now - tank.last_wet < 10
    } else {
      tank.level -= 1
      if @is_blocked(lip) { @drop_from(cell) } else { @send(lip) }
    }
  } else {
    tank.level -= 1
    tank.is_emptying = tank.level > 0
    @drop_from(cell)
  }

  @sent.get_or_insert(cell, 0) += @tank(cell).level - tank.level
  @tanks[cell] = tank
}

fn Model.fill(edit self, cell: Cell, empties_at: Int?) {
  edit tank = @tanks.get_or_insert(cell, Tank {})
  tank.level += 1
  tank.last_wet = @now
  if tank.level == empties_at { tank.is_emptying = true }
}

fn Model.reach(edit self, cell: Cell) {
  tank = @tank(cell)
  @visits.get_or_insert(cell, 0) += 1
  match @plumbing.parts.get(cell) {
    some(:cup(bend)) => if tank.level < 20 { @fill(cell, bend) } else { @refuse(cell) }
    some(:ladle(weight, _)) if not tank.is_emptying => @fill(cell, weight)
    some(:ladle(_, _)) => {
      @tanks[cell] = Tank { ..tank, last_wet: @now }
      @refuse(cell)
    }
    some(:gutter(side)) => @slide(cell, side)
    some(:leaky(side)) => {
      if (@visits.get(cell) else 0) % 2 == 1 { @drop_from(cell) } else { @slide(cell, side) }
    }
    none => {
      is_bowl = @plumbing.staircase.seats.any(seat => seat.bowl == cell)
      is_taken = tank.level > 0 and @now - tank.last_wet >= 10
      if is_bowl and not is_taken and tank.level < 10 { @fill(cell, none) } else { @refuse(cell) }
    }
  }
}

fn Model.step(edit self) {
  @now += 1
  for cell in @tanks.keys() { @let_out(cell) }
  for cell in @due.swap_remove(@now) else [] { @reach(cell) }
  spout = @plumbing.staircase.spout
  all_have_soup = @plumbing.staircase.seats.all(seat => @tank(seat.bowl).level > 0)
  if all_have_soup or @now == 480 { @has_lid = true }
  if not @has_lid and @now % 4 == 1 { @drop_from(spout) }
}

fn Model.account(self, cell: Cell) -> Account {
  Account {
    reached: @visits.get(cell) else 0,
    sent: @sent.get(cell) else 0,
    let_past: @refused.get(cell) else 0,
  }
}

fn expect_agreement(plumbing: Plumbing) {
  var model = Model { plumbing }, pour = Pour(plumbing)
  while not pour.is_over() {
    model.step()
    pour.step(plumbing)
    levels = pour.vessels.map(vessel => vessel.level())
    expect levels == pour.vessel_cells.map(cell => model.tank(cell).level)
    expect pour.accounts == pour.vessel_cells.map(cell => model.account(cell))
    expect pour.is_boiling == not model.has_lid
  }

  var puddles = Map<Cell, Int>()
  for spoonful in pour.spoonfuls {
    if spoonful.is_spilled() { puddles.get_or_insert(spoonful.cell, 0) += 1 }
  }

  expect puddles == model.puddles and model.due.is_empty()
}

test "each staircase pours as the model does, as it's drawn and as it's found" {
  supper = suppers[each(0..supper_count)]
  expect_agreement(each(supper.solution, supper.as_found()))
}

test "so does a drawing with any changes" (supper: SupperIndex, meddling: Meddling) {
  set_time_limit(120s)
  expect_agreement(meddled(supper, meddling))
}
