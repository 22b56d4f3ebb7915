// Why every pour ends. A pour is worked out before it's shown, so an endless one would freeze the
// page.
//
// Once the lid is on, each move that a spoonful makes leaves it fewer to make. And while nothing
// moves on, whatever isn't at rest is counting down a wait that's no longer than a lull.
import ./grid { Cell, columns, rows }
import ./plumbing { Plumbing }
import ./spoonful { Spoonful }
import ./timing { ticks_per_cell }
import ./vessel { Vessel }

// No route from this cell is longer. Soup never turns back within a row.
pub spec fn cells_left(plumbing: Plumbing, cell: Cell) -> Int {
  claim result >= 0

  in_row = match plumbing.slope_at(cell) {
    some(:left) => cell.column + 1
    some(:right) => columns - cell.column
    none => 0
  }

  max(rows - cell.row, 0) * (columns + 2) + min(max(in_row, 0), columns + 1)
}

// In each cell, a spoonful can be caught and then let out.
pub spec fn moves_left(plumbing: Plumbing, spoonful: Spoonful) -> Int {
  claim result >= 0

  match spoonful.whereabouts {
    :moving(_) => 2 * cells_left(plumbing, spoonful.cell) + 2
    :held(_) => 2 * cells_left(plumbing, spoonful.cell) + 1
    :spilled => 0
  }
}

pub spec fn all_moves_left(plumbing: Plumbing, spoonfuls: [Spoonful]) -> Int {
  claim result >= 0

  spoonfuls.sum(spoonful => moves_left(plumbing, spoonful))
}

// If anything happened to the soup, it's nearer its end.
pub spec fn made_headway(plumbing: Plumbing, before: [Spoonful], after: [Spoonful]) -> Bool {
  identical(after, before) or all_moves_left(plumbing, after) < all_moves_left(plumbing, before)
}

pub spec fn counted_down(before: [Vessel], after: [Vessel]) -> Bool {
  before.size == after.size
    and every index in 0..before.size { after[index].wait() <= max(before[index].wait() - 1, 0) }
}

pub spec fn is_punctual(spoonfuls: [Spoonful], now: Int) -> Bool {
  every spoonful in spoonfuls {
    if spoonful.is_moving() { now < spoonful.since + ticks_per_cell }
  }
}
