import ./bench { bench }
import ./staircase { Stock }

fn after(wall: [Str], intent: Intent, from: Cell, to: Cell) -> Plumbing {
  Stroke { intent, from, to }.applied_to(bench(wall))
}

test "gutters slope the way that they're dragged, and keep to their row" {
  laid = after([], :fit(:gutter(:right)), Cell(4, 2), Cell(2, 3))
  expect laid == bench([".", ". . < < <"])
}

test "a run of gutters stops at a part" {
  laid = after([". . . . U6"], :fit(:gutter(:left)), Cell(2, 1), Cell(9, 1))
  expect laid == bench([". . > > U6"])
}

test "the last cup in the box can be moved" {
  plumbing = bench([". . U6"], Stock { cups: 1, ladles: 0 })
  moved = Stroke { intent: :move, from: Cell(2, 1), to: Cell(5, 3) }.applied_to(plumbing)
  expect moved.in_order() == [(Cell(5, 3), :cup(6))]
}

test "a part can't be moved onto another, or into stone" {
  expect after([". . U6 >"], :move, Cell(2, 1), Cell(3, 1)) fails Refusal.taken
  expect after([". . U6"], :move, Cell(2, 1), Cell(2, 6)) fails Refusal.no_room
}

test "erasing clears a rectangle, whichever way it's dragged" {
  left = after([". . > > >", ". . > > >", ". . > > >"], :erase, Cell(4, 2), Cell(3, 1))
  expect left == bench([". . >", ". . >", ". . > > >"])
}

test "dragging back over a gutter turns it round" {
  laid = after([". . > > >"], :fit(:gutter(:right)), Cell(4, 1), Cell(3, 1))
  expect laid == bench([". . > < <"])
}
