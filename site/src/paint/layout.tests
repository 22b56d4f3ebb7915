import ../rules/bench { bench }

test "a cup and the ladle behind it each have a tag that picks it" {
  plumbing = bench([". . . . U6 2>"])
  cell = each(Cell(4, 1), Cell(5, 1))
  expect cell_at(plumbing, tag_center(plumbing, cell)) == cell
}
