import ./bench { bench }
import ./castle { supper_count, suppers }
import ./pour { record }

fn hops_taken(plumbing: Plumbing) -> Set<(Cell, Cell)> {
  var taken = Set<(Cell, Cell)>()
  for moment in record(plumbing) {
    for soup in moment.spoonfuls {
      if soup.whereabouts is :moving(from) { taken.add((from, soup.cell)) }
    }
  }

  taken
}

test "the routes are just those that the soup takes, when every part gets enough" {
  plumbing = bench([". . U8", ". . 2>", ". . :> > <", ". . . . . . >"])
  expect Set.of(hops(plumbing)) == hops_taken(plumbing)
}

test "soup never leaves the routes" {
  supper = suppers[each(0..supper_count)]
  plumbing = each(supper.solution, supper.as_found())
  routes = hops(plumbing)
  for hop in hops_taken(plumbing) { expect routes.has(hop) }
}
