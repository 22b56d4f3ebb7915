// Where a guest's soup has been. That's the soup in their bowl or on their slippers.
import ./grid { Cell }
import ./pour { Pour }
import ./replay { Replay }
import ./routes
import ./spoonful { Spoonful }
import ./staircase { Staircase }
import ./verdict

pub type Trail {
  pub readonly guest: Int,
  // The cells that each spoonful has passed through, and that any of them has.
  paths: List<List<Cell>>,
  pub readonly cells: Set<Cell>,
  // The hops of the dotted routes to the bowl, or none once there's soup in it.
  pub readonly routes: List<(Cell, Cell)>?,
}

pub fn Trail.new(replay: Replay, tick: Int, guest: Int) -> Trail {
  require 0 <= tick < replay.moments.size

  // It's just where their soup has been, by the moments up to this tick and no others.
  spec past = replay.moments[..tick + 1]
  claim every cell: Cell {
    result.count(cell)
      == came_by(past, replay.plumbing.staircase, guest, cell, past[tick].spoonfuls.size)
  }

  claim every cell: Cell { result.cells.has(cell) == (result.count(cell) > 0) }
  claim (result.routes is none) == (past[tick].bowl(guest).level > 0)

  so_far = replay.moments[..tick + 1]
  staircase = replay.plumbing.staircase
  var paths = List<List<Cell>>(), lit = Set<Cell>()
  for index, spoonful in so_far[tick].spoonfuls {
    invariant every cell: Cell {
      paths.count(cells => cells.has(cell)) == came_by(past, staircase, guest, cell, index)
    }

    invariant every cell: Cell { lit.has(cell) == paths.any(cells => cells.has(cell)) }

    if spoonful.is_in(guest) or verdict.floods(spoonful, staircase.seats[guest]) {
      visited = path(so_far, staircase.spout, index)
      for cell in visited { lit.add(cell) }
      paths.push(visited)
    }
  }

  is_empty = so_far[tick].bowl(guest).level == 0
  Trail {
    guest,
    paths,
    cells: lit,
    routes: if is_empty { routes.to_bowl(replay.plumbing, guest) } else { none },
  }
}

fn path(so_far: [Pour], spout: Cell, index: Int) -> List<Cell> {
  claim every cell: Cell { result.has(cell) == has_been_in(so_far, spout, index, cell) }

  var cells: List<Cell> = [spout]
  for moment in so_far {
    spoonful = moment.spoonfuls.get(index) else continue
    if cells.last() != spoonful.cell { cells.push(spoonful.cell) }
  }

  cells
}

// How many of the guest's spoonfuls came by this cell.
pub fn Trail.count(self, cell: Cell) -> Int { @paths.count(cells => cells.has(cell)) }

// Whether a part in this cell is on the trail, or on a route that's shown with it.
pub fn Trail.shows(self, cell: Cell) -> Bool {
  @cells.has(cell) or (@routes is some(hops) and hops.any(hop => hop.0 == cell))
}

pub fn Trail.is_cut_off(self) -> Bool { @routes is some(hops) and hops.is_empty() }

// Of the first `amount` spoonfuls to boil over, how many are the guest's and have been in this
// cell.
spec fn came_by(past: [Pour], staircase: Staircase, guest: Int, cell: Cell, amount: Int) -> Int {
  soup = past[past.size - 1].spoonfuls
  range_list(0, amount).count(index => {
    is_theirs(soup[index], staircase, guest) and has_been_in(past, staircase.spout, index, cell)
  })
}

spec fn is_theirs(spoonful: Spoonful, staircase: Staircase, guest: Int) -> Bool {
  spoonful.whereabouts == :held(guest) or verdict.lies_at(spoonful, staircase.seats[guest])
}

// Every spoonful starts in the spout.
spec fn has_been_in(past: [Pour], spout: Cell, index: Int, cell: Cell) -> Bool {
  cell == spout or any moment in past { moment.spoonfuls.get(index)?.cell == cell }
}
