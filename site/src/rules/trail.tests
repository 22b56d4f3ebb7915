import ./bench { bench, kitchen_with }
import ./castle { suppers }
import ./plumbing { Plumbing }

fn final(plumbing: Plumbing, guest: Int) -> Trail {
  replay = Replay(plumbing)
  Trail(replay, replay.last_tick(), guest)
}

test "the Bishop's trail runs from the spout to his bowl, by three ladles" {
  trail = final(suppers[0].solution, 2)
  upper = [(2, 0), (2, 1), (2, 2), (2, 3), (3, 3), (4, 3)]
  lower = [(4, 4), (5, 4), (6, 4), (5, 5), (5, 6), (5, 7)]
  expect trail.cells == Set.of((upper[..] + lower).map(((column, row)) => Cell(column, row)))
  for cell in trail.cells { expect trail.count(cell) == 6 }
  expect trail.routes is none and not trail.is_cut_off()
}

test "soup that's still on its way to a guest isn't theirs yet" {
  // The first spoonful lands in the bowl on tick 19.
  replay = Replay(bench([". . >"]))
  expect Trail(replay, 18, 0).cells.is_empty() and Trail(replay, 18, 0).shows(Cell(2, 1))
  expect Trail(replay, 19, 0).count(Cell(2, 1)) == 1 and Trail(replay, 19, 0).routes is none
}

test "soup on the slippers has a trail, even when no route leads to the bowl" {
  trail = final(bench([". . > >"]), 0)
  expect trail.count(Cell(3, 1)) == 120 and trail.count(Cell(4, 5)) == 120
  expect trail.is_cut_off() and not trail.shows(Cell(3, 5))
}

test "an empty bowl shows the routes to it, and no others" {
  trail = final(kitchen_with(5, 5, :cup(18)), 2)
  expect trail.shows(Cell(5, 5)) and trail.count(Cell(5, 5)) == 0 and not trail.is_cut_off()
  expect not trail.shows(Cell(3, 4)) and not trail.shows(Cell(6, 5))
}
