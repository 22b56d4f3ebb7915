import ./bench { Meddling, bench, meddled, poured }
import ./castle { SupperIndex }
import ./report { expect_fair, final }

test "a part that sent only the first of a flood isn't charged with all of it" {
  // The ladle sends one spoonful to the slippers, and the rest come straight from the cauldron.
  flood = poured(bench([". . 1>", ".", ". . > >", ". . . >"]))
  queen = in_line(final(flood))[0]
  expect queen.name == "1 Queen"
  expect queen.note == "No soup, 120 on slippers from Ladle A and elsewhere"
}

test "a bowl chart names a part alone just when it sent all that's on the slippers" (
  supper: SupperIndex,
  meddling: Meddling,
) {
  set_time_limit(120s)
  last_pour = poured(meddled(supper, meddling))
  report = final(last_pour)
  spoonfuls = report.pour().spoonfuls
  for guest, seat in last_pour.replay.plumbing.staircase.seats {
    at_seat = spoonfuls.filter(one => one.cell == seat.bowl or one.cell == seat.guest)
    expect_fair(report, note(report, guest), at_seat.filter(one => one.is_spilled()))
  }
}
