import ./bench { bench }
import ./staircase { Stock }

fn after(wall: [Str], intent: Intent, from: Cell, to: Cell) -> Plumbing {
  Stroke { intent, from, to }.applied_to(bench(wall))
}

test "gutters slope the way that they're dragged, and keep to their row" {
  laid = after([], :fit(:gutter(:right)), Cell(4, 2), Cell(2, 3))
  expect laid == bench([".", ". . < < <"])
}

test "a run of gutters stops at a part" {
  laid = after([". . . . U6"], :fit(:gutter(:left)), Cell(2, 1), Cell(9, 1))
  expect laid == bench([". . > > U6"])
}

test "the last cup in the box can be moved" {
  plumbing = bench([". . U6"], Stock { cups: 1, ladles: 0 })
  moved = Stroke { intent: :move, from: Cell(2, 1), to: Cell(5, 3) }.applied_to(plumbing)
  expect moved.in_order() == [(Cell(5, 3), :cup(6))]
}

test "a part can't be moved onto another, or into stone" {
  expect after([". . U6 >"], :move, Cell(2, 1), Cell(3, 1)) fails Refusal.taken
  expect after([". . U6"], :move, Cell(2, 1), Cell(2, 6)) fails Refusal.no_room
}

test "erasing clears a rectangle, whichever way it's dragged" {
  left = after([". . > > >", ". . > > >", ". . > > >"], :erase, Cell(4, 2), Cell(3, 1))
  expect left == bench([". . >", ". . >", ". . > > >"])
}

test "dragging back over a gutter turns it round" {
  laid = after([". . > > >"], :fit(:gutter(:right)), Cell(4, 1), Cell(3, 1))
  expect laid == bench([". . > < <"])
}

type Column = Int where -1 <= it <= 6
type Row = Int where -1 <= it <= 6

fn boxed_parts(plumbing: Plumbing) -> List<Part> {
  plumbing.parts.values().filter(part => part.kind() != :gutter)
}

test "no stroke but the eraser's loses or alters a cup, a ladle or a leaky gutter" (
  intent: Intent,
  from: (Column, Row),
  to: (Column, Row),
) {
  plumbing = bench([". . U6 > <: 2>", "U1 > > U9 < <3", ":> . . . > >"])
  stroke = Stroke { intent, from: Cell(from.0, from.1), to: Cell(to.0, to.1) }
  changed = stroke.applied_to(plumbing) catch _ { return }
  if intent == :erase {
    expect changed.parts.all((cell, part) => plumbing.part_at(cell) == part)
  } else {
    for part in boxed_parts(plumbing) { expect boxed_parts(changed).has(part) }
  }
}
