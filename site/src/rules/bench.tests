// Plumbing for tests to try out: a few parts over a level floor, or a drawing with changes.
import ./castle { SupperIndex, suppers }
import ./grid { Cell }
import ./last_pour { LastPour }
import ./parts { Part }
import ./plumbing { Plumbing }
import ./pour { Pour, record }
import ./routes
import ./sketch
import ./staircase { Staircase, Stock }
import ./wall { Wall }

// `wall` is a sketch of rows 1 to 4. The overflow comes down column 2, and the first bowl is in
// column 3, so soup that meets no part lands on bare floor.
pub fn bench(wall: [Str], stock: Stock = Stock { cups: 99, ladles: 99, leaky: 99 }) -> Plumbing {
  var lines: List<Text> = ["@ @ ~"]
  for row in 0..4 { lines.push(wall.get(row) else ".") }
  lines.push(". . . b1 g b2 g b3 g b4 g b5 g b6 g b7 g b8 g b9 g")
  lines.push("# ".repeat(21))
  sketch.read(lines.join("\n"), 4, stock)
}

// Each change puts a part in a cell, in place of what was there, or else empties the cell.
pub fn altered(take plumbing: Plumbing, changes: [(Cell, Part?)]) -> Plumbing {
  for (cell, replacement) in changes {
    plumbing.remove(cell)
    if replacement is some(part) { plumbing.fit(cell, part) }
  }

  plumbing
}

// The mended Kitchen, with one part changed.
pub fn kitchen_with(column: Int, row: Int, part: Part) -> Plumbing {
  altered(suppers[0].solution, [(Cell(column, row), part)])
}

// The Tower's drawing, with the Knight's cup set so that he ties with the Duchess.
pub fn tied_tower() -> Plumbing { altered(suppers[4].solution, [(Cell(1, 3), :cup(5))]) }

// The Attic's drawing with one more cup. All is perfect from tick 154 to 162, and then that cup's
// surge lands on the Nanny.
pub fn late_flood() -> Plumbing { altered(suppers[7].solution, [(Cell(2, 4), :cup(6))]) }

// A number picks a cell on the soup's routes, since a part that's anywhere else would stay dry.
pub type Meddling = List<(u8, Part?)> where it.size <= 12

pub fn meddled(supper: SupperIndex, meddling: Meddling) -> Plumbing {
  drawing = suppers[supper].solution
  stock = Stock { cups: 99, ladles: 99, leaky: 99 }
  var plumbing = Plumbing(Staircase { ..drawing.staircase, stock })
  for cell, part in drawing.parts { plumbing.fit(cell, part) }
  for (number, replacement) in meddling {
    hops = routes.hops(plumbing)
    cell = hops[Int(number) % hops.size].1
    plumbing.remove(cell)
    if replacement is some(part) and plumbing.is_free(cell) { plumbing.fit(cell, part) }
  }

  plumbing
}

pub fn poured(plumbing: Plumbing) -> LastPour { LastPour(Wall(plumbing)) }

pub fn ending(plumbing: Plumbing) -> Pour {
  record(plumbing).last() else panic("nothing was recorded")
}
