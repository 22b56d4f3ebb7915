// One spoonful of soup, and the way that it finds down the wall.
import ./grid { Cell }
import ./plumbing { Plumbing }
import ./settling { cells_left }

// A vessel is known by its position in the pour's list of them.
pub type Whereabouts = moving(from: Cell) | held(vessel: Int) | spilled

pub data Spoonful {
  // Where it is, or where it's about to be if it's moving.
  cell: Cell,
  whereabouts: Whereabouts,
  // The tick at which it set off for that cell, or else landed there.
  since: Int,
  // The last vessel that it left, or none if it has come straight from the cauldron.
  source: Int? = none,
}

pub fn Spoonful.is_moving(self) -> Bool { @whereabouts is :moving(_) }

pub fn Spoonful.is_spilled(self) -> Bool { @whereabouts == :spilled }

pub fn Spoonful.is_in(self, vessel: Int) -> Bool { @whereabouts == :held(vessel) }

// A ladle pours over its lip, unless there's stone in the way. A siphon drains straight down.
pub fn Spoonful.leave_vessel(edit self, vessel: Int, plumbing: Plumbing, now: Int) {
  claim @is_moving() or @is_spilled()
  claim @cell.row >= old @cell.row
  claim @is_spilled() or cells_left(plumbing, @cell) < cells_left(plumbing, old @cell)

  @source = vessel
  match ladle_outlet(plumbing, @cell) {
    some(next) => @move_to(next, now)
    none => @fall(plumbing, now)
  }
}

// Runs along a gutter if it's on one, and otherwise falls.
pub fn Spoonful.flow(edit self, plumbing: Plumbing, now: Int) {
  claim @is_moving() or @is_spilled()
  claim @cell.row >= old @cell.row
  claim @is_spilled() or cells_left(plumbing, @cell) < cells_left(plumbing, old @cell)

  match gutter_outlet(plumbing, @cell) {
    some(next) => @move_to(next, now)
    none => @fall(plumbing, now)
  }
}

pub fn Spoonful.fall(edit self, plumbing: Plumbing, now: Int) {
  claim @is_moving() or @is_spilled()
  claim @cell.row >= old @cell.row
  claim @is_spilled() or cells_left(plumbing, @cell) < cells_left(plumbing, old @cell)

  match fall_from(plumbing, @cell) {
    some(next) => @move_to(next, now)
    none => @land(:spilled, now)
  }
}

pub fn Spoonful.land(edit self, whereabouts: Whereabouts, now: Int) {
  @whereabouts = whereabouts
  @since = now
}

fn Spoonful.move_to(edit self, next: Cell, now: Int) {
  @whereabouts = :moving(@cell)
  @since = now
  @cell = next
}

pub fn fall_from(plumbing: Plumbing, cell: Cell) -> Cell? {
  if plumbing.staircase.is_solid(cell.below()) { none } else { cell.below() }
}

pub fn ladle_outlet(plumbing: Plumbing, cell: Cell) -> Cell? {
  some(:ladle(_, side)) = plumbing.part_at(cell) else return none
  fall_from(plumbing, cell.beside(side))
}

// A gutter has no outlet if it runs into stone, or into a gutter that slopes back at it. Soup can't
// climb that one, so it slops over instead.
pub fn gutter_outlet(plumbing: Plumbing, cell: Cell) -> Cell? {
  side = try plumbing.slope_at(cell)
  next = cell.beside(side)
  if plumbing.staircase.is_solid(next) or plumbing.slope_at(next) == side.opposite() { return none }
  next
}
