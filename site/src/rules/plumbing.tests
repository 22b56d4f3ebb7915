import ./bench { bench }
import ./staircase { Seat, Stock }

test "a sketch gives the stonework, the seats and the parts" {
  plumbing = bench([". . U12", ". <3 2> < > <: :>"])
  expect plumbing.staircase.floors.all(floor => floor == 6)
  expect plumbing.staircase.seats[1] == Seat { bowl: Cell(5, 5), guest: Cell(6, 5) }
  expect plumbing.in_order() == [
    (Cell(2, 1), :cup(12)),
    (Cell(1, 2), :ladle(3, :left)),
    (Cell(2, 2), :ladle(2, :right)),
    (Cell(3, 2), :gutter(:left)),
    (Cell(4, 2), :gutter(:right)),
    (Cell(5, 2), :leaky(:left)),
    (Cell(6, 2), :leaky(:right)),
  ]
}

test "nothing fits in the cauldron or its row, a bowl, a guest, the stone or beyond the wall" {
  var plumbing = bench([])
  cell = each(Cell(1, 1), Cell(9, 0), Cell(3, 5), Cell(4, 5), Cell(2, 6), Cell(-1, 3), Cell(21, 3))
  expect plumbing.fit(cell, :gutter(:left)) fails Refusal.no_room
}

test "a cell takes one part" {
  var plumbing = bench([". . >"])
  expect plumbing.fit(Cell(2, 1), :cup(4)) fails Refusal.taken
}

test "a part that's taken down goes back in the box" {
  var plumbing = bench([". . U4"], Stock { cups: 1, ladles: 0 })
  expect plumbing.fit(Cell(5, 2), :cup(4)) fails Refusal.out_of_stock(:cup)
  plumbing.remove(Cell(2, 1))
  expect plumbing.spare(:cup) == 1
  plumbing.fit(Cell(5, 2), :cup(4))
  expect plumbing.spare(:cup) == 0 and plumbing.spare(:gutter) is none
}

test "cups are lettered before ladles, and gutters not at all" {
  letters = bench([". . <2 >", ". U6 . U4"]).letters()
  expect letters.keys() == [Cell(1, 2), Cell(3, 2), Cell(2, 1)]
  expect letters.values() == ["A", "B", "C"]
}
