// The nine suppers, each on a staircase of its own.
import ./drawings
import ./grid { Cell }
import ./parts { Part }
import ./plumbing { Plumbing }
import ./sketch
import ./staircase { Stock }

pub const supper_count = 9

pub type SupperIndex = Int where 0 <= it < supper_count

// How the plumbing that the player finds differs from the master plumber's drawing.
type Condition =
  | bare
  | missing(List<Cell>)
  | half_built(first_column: Int, last_column: Int)
  | meddled(List<(Cell, Part)>)

pub type Supper {
  pub name: Text,
  pub story: Text,
  pub tip: Text,
  pub solution: Plumbing,
  condition: Condition,
}

pub const suppers: List<Supper> = [
  Supper {
    name: "Kitchen",
    story: "The cauldron is boiling over, and three cups are missing. Hang one on each chalk mark, then pour.",
    tip: "Guests lift their bowls at the first pause. A cup saves up small scoops, and serves them all at once.",
    solution: sketch.read(drawings.kitchen, 6, Stock { cups: 10, ladles: 9 }),
    condition: :missing([Cell(5, 5), Cell(11, 8), Cell(15, 10)]),
  },
  Supper {
    name: "Scullery",
    story: "Every cup is in the sink, and the plumber left after six guests. Finish the job with ladles and gutters.",
    tip: "A steady trickle holds a ladle down, so each one scoops just once. Lead the leftovers to bare floor.",
    solution: sketch.read(drawings.scullery, 5, Stock { cups: 0, ladles: 9 }),
    condition: :half_built(7, 20),
  },
  Supper {
    name: "Library",
    story: "The Wizard has been improving things. Four parts are set wrong, and the level charts will help you find them.",
    tip: "The top cup should send surges of 18. It's still being filled while it drains, so a surge is bigger than its bend.",
    solution: sketch.read(drawings.library, 8, Stock { cups: 10, ladles: 8 }),
    condition: :meddled([
      (Cell(7, 1), :cup(15)),
      (Cell(3, 5), :cup(4)),
      (Cell(13, 5), :ladle(3, :left)),
      (Cell(14, 7), :cup(6)),
    ]),
  },
  Supper {
    name: "Chapel",
    story: "There are only four ladles, so the guests must share. The first pair shows how a leaky gutter splits a cupful.",
    tip: "A ladle of 4 feeds two guests. If someone is served too soon, send their soup a longer way round.",
    solution: sketch.read(drawings.chapel, 6, Stock { cups: 6, ladles: 4, leaky: 4 }),
    condition: :half_built(0, 3),
  },
  Supper {
    name: "Tower",
    story: "The plumbing is sound, but the Jester has shuffled the place cards. Serve them by number all the same.",
    tip: "Scoops of 3 fill a cup in two surges, and scoops of 2 take three. Each surge has to cover all nine scoops.",
    solution: sketch.read(drawings.tower, 6, Stock { cups: 10, ladles: 9 }),
    condition: :meddled([
      (Cell(2, 1), :cup(14)),
      (Cell(4, 3), :ladle(2, :left)),
      (Cell(8, 5), :ladle(2, :left)),
      (Cell(12, 7), :ladle(2, :left)),
      (Cell(16, 9), :ladle(2, :left)),
      (Cell(18, 10), :ladle(2, :left)),
    ]),
  },
  Supper {
    name: "Armory",
    story: "The ladles have been made into catapults, all but one. On the bright side, the archers have shot seven gutters.",
    tip: "That ladle leaves 16 of each surge. Halve it, halve the halves, and halve those.",
    solution: sketch.read(drawings.armory, 6, Stock { cups: 10, ladles: 1, leaky: 7 }),
    condition: :half_built(0, 2),
  },
  Supper {
    name: "Gallery",
    story: "A bare wall, and four cups among nine guests. Think in threes.",
    tip: "One cup can fill three others to 18. A ladle of 6 and a leaky gutter then cut each of those in three.",
    solution: sketch.read(drawings.gallery, 6, Stock { cups: 4, ladles: 5, leaky: 3 }),
    condition: :bare,
  },
  Supper {
    name: "Attic",
    story: "A midnight tasting, from the bottom step up. Soup never climbs, so don't give away any height.",
    tip: "Scoop 6 from the trickle three times, as near the ceiling as you can, and cut each scoop in three.",
    solution: sketch.read(drawings.attic, 2, Stock { cups: 2, ladles: 6, leaky: 3 }),
    condition: :bare,
  },
  Supper {
    name: "Grand",
    story: "The royal banquet: nine spoonfuls for each of nine guests, left and right in turn. The whole box is yours.",
    tip: "Nine small surges can carry a spoonful each for everyone. A bend of 8 makes surges of 10.",
    solution: sketch.read(drawings.grand, 9, Stock { cups: 12, ladles: 10, leaky: 4 }),
    condition: :bare,
  },
]

pub fn Supper.as_found(self) -> Plumbing {
  var plumbing = Plumbing(@solution.staircase)
  for (cell, drawn) in @solution.in_order() {
    part = @condition.part_at(cell, drawn) else continue
    plumbing.fit(cell, part) catch _ { panic("a meddled part doesn't fit") }
  }

  plumbing
}

// The cells where the plumbing differs from the master plumber's drawing.
pub fn Supper.cells_to_chalk(self, plumbing: Plumbing) -> List<Cell> {
  // Someone who mends all of these has the drawing, and is never asked to mend what's right.
  claim every cell: Cell {
    result.has(cell) == (plumbing.parts.get(cell) != @solution.parts.get(cell))
  }

  drawn = @solution.parts.keys()
  strays = plumbing.parts.keys().filter(cell => not @solution.parts.has(cell))
  drawn.filter(cell => plumbing.part_at(cell) != @solution.part_at(cell)) + strays
}

// The number to chalk in a cell, which is the bend or the counterweight that's wanted there.
pub fn Supper.wanted_setting(self, cell: Cell) -> Int? {
  claim match @solution.parts.get(cell) {
    some(:cup(bend)) => result == bend
    some(:ladle(weight, _)) => result == weight
    else => result is none
  }

  @solution.part_at(cell)?.setting()
}

fn Condition.part_at(self, cell: Cell, drawn: Part) -> Part? {
  match self {
    :bare => none
    :missing(cells) => if cells.has(cell) { none } else { drawn }
    :half_built(first, last) => if first <= cell.column <= last { drawn } else { none }
    :meddled(changes) =>
      changes.first_where(change => change.0 == cell).map(change => change.1) else drawn
  }
}
