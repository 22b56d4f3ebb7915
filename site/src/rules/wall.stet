// Plumbing whose parts can be told apart, however they're moved or adjusted.
import ./grid { Cell }
import ./parts { Kind }
import ./plumbing { Plumbing }

// What a change does with the parts that were already hanging. `in_place` leaves each in its cell,
// unless it's erased, and `rebuild` takes them all down.
pub type Handling = in_place | move(from: Cell, to: Cell) | rebuild

// A part is known by the number of the change that hung it, and where that was.
pub data Origin { change: Int, cell: Cell, kind: Kind }

pub type Wall { pub readonly plumbing: Plumbing, origins: Map<Cell, Origin> }
  claim every cell, _ in @plumbing.parts { @origins.has(cell) }
  claim every cell, origin in @origins { @plumbing.parts.get(cell)?.kind() == origin.kind }
  // No two parts can be taken for each other.
  claim every cell, origin in @origins {
    every other_cell, other in @origins { cell == other_cell or origin != other }
  }

pub fn Wall.new(plumbing: Plumbing) -> Wall {
  claim result.plumbing == plumbing

  var origins = Map<Cell, Origin>()
  for cell, part in plumbing.parts {
    origins[cell] = Origin { change: 0, cell, kind: part.kind() }
  }

  Wall { plumbing, origins }
}

pub fn Wall.origin(self, cell: Cell) -> Origin? { @origins.get(cell) }

// Where this wall has the part that the other has in that cell.
pub fn Wall.find(self, other: Wall, cell: Cell) -> Cell? {
  claim every here: Cell {
    (result == here) == (other.origin(cell) is some(origin) and @origin(here) == origin)
  }

  wanted = try other.origin(cell)
  for here, origin in @origins {
    if origin == wanted { return here }
  }

  none
}

// `change` has to be a number that hasn't been used, even by a change that has been undone.
pub fn Wall.after(self, change: Int, changed: Plumbing, handling: Handling) -> Wall {
  require @origins.all((_, origin) => origin.change < change)
  claim result.plumbing == changed

  // A part that's moved is the same part, and so is one that's left where it was.
  claim if handling is :move(from, to) and changed.part_at(to) == @plumbing.part_at(from) {
    result.origin(to) == @origin(from)
  }

  claim every cell, part in changed.parts {
    is_left = handling == :in_place or (handling is :move(from, to) and cell != from and cell != to)
    if is_left and @plumbing.part_at(cell)?.kind() == part.kind() {
      result.origin(cell) == @origin(cell)
    }
  }

  // One that's hung in an empty cell is new, and so is each part of a wall that's rebuilt.
  claim every cell, _ in changed.parts {
    if handling == :rebuild or (handling == :in_place and not @plumbing.parts.has(cell)) {
      result.origin(cell)?.change == change
    }
  }

  var origins = Map<Cell, Origin>()
  for cell, part in changed.parts {
    invariant every done: Cell {
      origins.get(done)
        == if changed.parts.get(done) is some(hung) and not _rest.has(done) {
          some(@origin_after(change, handling, done, hung.kind()))
        } else {
          none
        }
    }

    origins[cell] = @origin_after(change, handling, cell, part.kind())
  }

  Wall { plumbing: changed, origins }
}

fn Wall.origin_after(self, change: Int, handling: Handling, cell: Cell, kind: Kind) -> Origin {
  earlier = match handling {
    :move(from, to) if cell == to => @origin(from)
    :move(from, _) if cell == from => none
    :rebuild => none
    else => @origin(cell)
  }

  if earlier is some(origin) and origin.kind == kind {
    origin
  } else {
    Origin { change, cell, kind }
  }
}
