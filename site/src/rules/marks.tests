import ./bench { Meddling, bench, ending, meddled }
import ./castle { SupperIndex, supper_count, suppers }
import ./pour { record }

// Each is a vessel, its mark and its guest. The first part is vessel 9.
fn marks_at(pour: Pour, plumbing: Plumbing) -> List<(Int, Mark, Int)> {
  var found = List<(Int, Mark, Int)>()
  for vessel in guest_count..pour.vessels.size {
    for mark in Mark.all {
      if victim(pour, plumbing, vessel, mark) is some(guest) { found.push((vessel, mark, guest)) }
    }
  }

  found
}

fn final_marks(plumbing: Plumbing) -> List<(Int, Mark, Int)> {
  marks_at(ending(plumbing), plumbing)
}

test "a cup that serves too little emptied early, and one that serves too much didn't" {
  expect final_marks(bench([". . U3", ". . >"])) == [(9, :early, 0)]
  expect final_marks(bench([". . U5", ". . >"])) == [(9, :too_much, 0)]
}

test "a part sent too much only if its bowl has more than a serving" {
  expect final_marks(bench([". . 4>"])) == []
  expect final_marks(bench([". . 5>"])) == [(9, :too_much, 0)]

  // The second ladle adds the extra spoonful, but the first one's soup landed first.
  expect final_marks(bench([". . 4>", ".", ". . 1>"])) == [(9, :too_much, 0)]
}

test "when the King is served first, his part is early and the Queen's is late" {
  expect final_marks(bench([". . 4>", ". . . > >", ". . 4>"])) == [(9, :early, 1), (10, :late, 0)]
}

test "the Queen's part is late only if the King has at least a serving" {
  (kings_ladle, is_late) = each((". . 3>", false), (". . 4>", true), (". . 5>", true))
  marks = final_marks(bench([kings_ladle, ". . . > >", ". . 4>"]))
  expect marks.has((9, :early, 1)) and marks.has((10, :late, 0)) == is_late
}

test "a part that never emptied is marked for the first empty bowl that it leads to" {
  // The ladle's one scoop stays in the cup, whose routes end in the first two bowls.
  expect final_marks(bench([". . 3>", ". . . U9", ". . . :> >"])) == [(10, :never_emptied, 0)]

  // Here the Queen has her soup from another ladle.
  fed = bench([". . 3>", ". . . U9", ". . . :> >", ". . 4>"])
  expect final_marks(fed) == [(10, :never_emptied, 1)]
}

test "a part isn't marked as never emptied if it leads to no bowl, is dry, or has sent some" {
  expect final_marks(bench([". . <3", ". U9"])) == []

  // The top cup has sent some and still holds some, and no soup gets as far as the bottom one.
  plumbing = bench([". . U14", ". . 1>", ". . . U9", ". . . U9"])
  expect ending(plumbing).vessels[9].level() > 0
  expect final_marks(plumbing) == [(11, :never_emptied, 0)]
}

test "no drawing has a mark at any moment" {
  plumbing = suppers[each(0..supper_count)].solution
  for moment in record(plumbing) { expect marks_at(moment, plumbing) == [] }
}

test "every mark has an unhappy guest behind it, and none is taken back" (
  supper: SupperIndex,
  meddling: Meddling,
  moment: u16,
) {
  set_time_limit(120s)
  plumbing = meddled(supper, meddling)
  moments = record(plumbing)
  last_moment = moments[moments.size - 1]
  last_marks = marks_at(last_moment, plumbing)
  for (_, mark, guest) in last_marks {
    unhappy = if mark == :late { guest + 1 } else { guest }
    service = verdict.service(last_moment, plumbing.staircase, unhappy)
    expect not service.is_perfect()
    if mark == :late { expect service.portion is :just_right | :too_much }
  }

  for (vessel, mark, _) in marks_at(moments[Int(moment) % (moments.size - 1)], plumbing) {
    expect mark != :never_emptied and last_marks.any(last => last.0 == vessel and last.1 == mark)
  }
}
