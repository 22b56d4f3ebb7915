import ../rules/bench { altered, bench }
import ../rules/castle { suppers }
import ../rules/parts { Part }

test "a cup and the ladle behind it each have a tag that picks it" {
  plumbing = bench([". . . . U6 2>"])
  cell = each(Cell(4, 1), Cell(5, 1))
  expect cell_at(plumbing, tag_center(plumbing, cell)) == cell
}

// Every wall that differs in where tags hang, in a block of two by two at an edge or between them.
test "each corner of any tag picks its own part, and no tag lies on another or on a chalked number" {
  var plumbing = Plumbing(suppers[each(0, 7)].solution.staircase)
  left = each(0, 9, 19)
  for cell in [Cell(left, 2), Cell(left + 1, 2), Cell(left, 3), Cell(left + 1, 3)] {
    part: Part = each(:cup(6), :ladle(2, :left), :ladle(2, :right), :gutter(:left))
    if plumbing.spare(part.kind()) != 0 { plumbing.fit(cell, part) }
  }

  for cell, _ in plumbing.letters() {
    for corner in [Point(-14, -7), Point(14, -7), Point(-14, 7), Point(14, 7)] {
      expect cell_at(plumbing, tag_center(plumbing, cell) + corner) == cell
    }

    for column in left - 1..=left + 2 {
      for row in 1..=4 {
        apart = number_center(Cell(column, row)) - tag_center(plumbing, cell)
        expect apart.x.abs() > 14.0 + number_size.x / 2.0
          or apart.y.abs() > 7.0 + number_size.y / 2.0
      }
    }
  }
}

test "the Bishop's mitre and place card are his, unless a part hangs in front" {
  (kitchen, mitre) = (suppers[0].solution, Point(325, 370))
  expect cell_at(kitchen, mitre) == Cell(6, 6) and cell_or_guest_at(kitchen, mitre) == Cell(6, 7)
  expect cell_or_guest_at(kitchen, Point(280, 450)) == Cell(6, 7)
  expect cell_or_guest_at(kitchen, Point(325, 355)) == Cell(6, 6)
  expect cell_or_guest_at(altered(kitchen, [(Cell(6, 6), :gutter(:left))]), mitre) == Cell(6, 6)
}
