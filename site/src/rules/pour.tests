import ./bench { bench, ending }
import ./parts { Part }

fn puddle(pour: Pour, column: Int) -> Int {
  pour.spoonfuls.count(spoonful => spoonful.is_spilled() and spoonful.cell.column == column)
}

test "with no plumbing, all 120 spoonfuls land under the spout" {
  pour = ending(bench([]))
  expect puddle(pour, 2) == 120
  expect pour.ledger() == Ledger { boiled_over: 120, in_vessels: 0, on_its_way: 0, spilled: 120 }
}

test "a gutter carries soup to a bowl, which overflows" {
  pour = ending(bench([". . >"]))
  expect pour.bowl(0).level == 10 and puddle(pour, 3) == 110

  // The first spoonful leaves on tick 1, and crosses six cells at three ticks each.
  expect pour.bowl(0).arrival == 19
}

test "a cup under the overflow surges with its bend and whatever comes while it drains" {
  expect ending(bench([". . U4", ". . >"])).bowl(0).level == 4
  expect ending(bench([". . U5", ". . >"])).bowl(0).level == 6
  expect ending(bench([". . U7", ". . >"])).bowl(0).level == 8
}

test "a spoonful that lands on the tick when a siphon runs dry stays in the cup" {
  // The cup's fourth spoonful leaves on tick 20, just before a fifth lands.
  moments = record(bench([". . U4"]))
  expect moments[19].vessels[9] is :cup(cup) and cup.level == 1 and cup.is_running
  expect moments[20].vessels[9] is :cup(cup) and cup.level == 1 and not cup.is_running
  expect moments[20].spoonfuls.find_where(spoonful => spoonful.is_in(9)) == 4
}

test "a ladle takes one scoop from a steady stream" {
  pour = ending(bench([". . 3>"]))
  expect pour.bowl(0).level == 3 and puddle(pour, 3) == 0 and puddle(pour, 2) == 117
}

test "a ladle takes a scoop from each surge" {
  // 120 spoonfuls make ten surges of 12.
  pour = ending(bench([". . U10", ". . <2"]))
  expect puddle(pour, 1) == 20 and puddle(pour, 2) == 100
}

test "a ladle that faces the wall pours straight down" {
  expect puddle(ending(bench([".", "<2 < <"])), 0) == 120
}

test "each leaky gutter drips half of what reaches it" {
  pour = ending(bench([".", ". <: <:"]))
  expect (puddle(pour, 0), puddle(pour, 1), puddle(pour, 2)) == (30, 30, 60)
}

test "soup slops over a gutter that meets the cauldron, or one that slopes back" {
  expect puddle(ending(bench([". . <"])), 2) == 120
  expect puddle(ending(bench([". . > <"])), 2) == 120
}

type Column = Int where 1 <= it <= 3
type Row = Int where 1 <= it <= 5

test "any plumbing settles, and its soup stays out of the stone" (
  parts: List<(Column, Row, Part)>,
) {
  var plumbing = bench([])
  for (column, row, part) in parts {
    if plumbing.is_free(Cell(column, row)) { plumbing.fit(Cell(column, row), part) }
  }

  var pour = Pour(plumbing)
  while not pour.is_over() {
    pour.step(plumbing)
    expect pour.now < 2 * gong
  }

  for spoonful in pour.spoonfuls {
    expect not plumbing.staircase.is_solid(spoonful.cell)
    match spoonful.whereabouts {
      :held(vessel) => expect pour.vessel_cells[vessel] == spoonful.cell
      else => expect plumbing.staircase.is_solid(spoonful.cell.below())
    }
  }
}
