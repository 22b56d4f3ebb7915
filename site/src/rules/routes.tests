import ./bench { Meddling, bench, meddled }
import ./castle { SupperIndex, supper_count, suppers }
import ./pour { record }

fn hops_taken(plumbing: Plumbing) -> Set<(Cell, Cell)> {
  var taken = Set<(Cell, Cell)>()
  for moment in record(plumbing) {
    for soup in moment.spoonfuls {
      if soup.whereabouts is :moving(from) { taken.add((from, soup.cell)) }
    }
  }

  taken
}

test "the routes are just those that the soup takes, when every part gets enough" {
  plumbing = bench([". . U8", ". . 2>", ". . :> > <", ". . . . . . >"])
  expect Set.of(hops(plumbing)) == hops_taken(plumbing)
}

test "soup never leaves the routes" {
  supper = suppers[each(0..supper_count)]
  plumbing = each(supper.solution, supper.as_found())
  routes = hops(plumbing)
  for hop in hops_taken(plumbing) { expect routes.has(hop) }
}

fn can_reach(plumbing: Plumbing, from: Cell, goal: Cell) -> Bool {
  from == goal or ways_out(plumbing, from).any(next => can_reach(plumbing, next, goal))
}

test "the routes to a bowl are just the hops from which it can be reached" (
  supper: SupperIndex,
  meddling: Meddling,
) {
  plumbing = meddled(supper, meddling)
  for guest, seat in plumbing.staircase.seats {
    leading = hops(plumbing).filter(hop => can_reach(plumbing, hop.1, seat.bowl))
    expect to_bowl(plumbing, guest) == leading
  }
}
