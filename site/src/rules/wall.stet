// Plumbing whose parts can be told apart, however they're moved or adjusted.
import ./grid { Cell }
import ./parts { Kind }
import ./plumbing { Plumbing }

// What a change does with the parts that were already hanging. `in_place` leaves each in its cell,
// unless it's erased, and `rebuild` takes them all down.
pub type Handling = in_place | move(from: Cell, to: Cell) | rebuild

// A part is known by the number of the change that hung it, and where that was.
pub data Identity { change: Int, cell: Cell, kind: Kind }

pub type Wall { pub readonly plumbing: Plumbing, identities: Map<Cell, Identity> }
  claim every cell, _ in @plumbing.parts { @identities.has(cell) }
  claim every cell, identity in @identities { @plumbing.parts.get(cell)?.kind() == identity.kind }
  // No two parts can be taken for each other.
  claim every cell, identity in @identities {
    every other_cell, other in @identities { cell == other_cell or identity != other }
  }

pub fn Wall.new(plumbing: Plumbing) -> Wall {
  claim result.plumbing == plumbing

  var identities = Map<Cell, Identity>()
  for cell, part in plumbing.parts {
    identities[cell] = Identity { change: 0, cell, kind: part.kind() }
  }

  Wall { plumbing, identities }
}

pub fn Wall.identity(self, cell: Cell) -> Identity? { @identities.get(cell) }

// Where this wall has the part that the other has in that cell.
pub fn Wall.find(self, other: Wall, cell: Cell) -> Cell? {
  claim every here: Cell {
    (result == here) == (other.identity(cell) is some(identity) and @identity(here) == identity)
  }

  wanted = try other.identity(cell)
  for here, identity in @identities {
    if identity == wanted { return here }
  }

  none
}

// `change` has to be a number that hasn't been used, even by a change that has been undone.
pub fn Wall.after(self, change: Int, changed: Plumbing, handling: Handling) -> Wall {
  require @identities.all((_, identity) => identity.change < change)
  claim result.plumbing == changed

  // A part that's moved is the same part, and so is one that's left where it was.
  claim if handling is :move(from, to) and changed.part_at(to) == @plumbing.part_at(from) {
    result.identity(to) == @identity(from)
  }

  claim every cell, part in changed.parts {
    is_left = handling == :in_place or (handling is :move(from, to) and cell != from and cell != to)
    if is_left and @plumbing.part_at(cell)?.kind() == part.kind() {
      result.identity(cell) == @identity(cell)
    }
  }

  // One that's hung in an empty cell is new, and so is each part of a wall that's rebuilt.
  claim every cell, _ in changed.parts {
    if handling == :rebuild or (handling == :in_place and not @plumbing.parts.has(cell)) {
      result.identity(cell)?.change == change
    }
  }

  var identities = Map<Cell, Identity>()
  for cell, part in changed.parts {
    invariant every done: Cell {
      identities.get(done)
        == if changed.parts.get(done) is some(hung) and not _rest.has(done) {
          some(@identity_after(change, handling, done, hung.kind()))
        } else {
          none
        }
    }

    identities[cell] = @identity_after(change, handling, cell, part.kind())
  }

  Wall { plumbing: changed, identities }
}

fn Wall.identity_after(self, change: Int, handling: Handling, cell: Cell, kind: Kind) -> Identity {
  earlier = match handling {
    :move(from, to) if cell == to => @identity(from)
    :move(from, _) if cell == from => none
    :rebuild => none
    else => @identity(cell)
  }

  if earlier is some(identity) and identity.kind == kind {
    identity
  } else {
    Identity { change, cell, kind }
  }
}
