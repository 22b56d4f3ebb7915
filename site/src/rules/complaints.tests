import ./bench { Meddling, bench, meddled, poured }
import ./castle { SupperIndex }
import ./report { expect_fair, final }

test "nobody complains of hunger until the pour is over" {
  last_pour = poured(bench([". . 4>"]))
  expect first_complaint(Report { ..final(last_pour), tick: 100 }) is none
  expect first_complaint(final(last_pour)) == "The King got no soup."
  expect happy_guests(final(last_pour)) == 1
}

test "too much soup, no soup, a flood and a wrong turn each have their own words in the verdict" {
  (wall, words) = each(
    (". . 5>", "The Queen got too much from Ladle A."),
    (". . U4\n. . >", "The Queen's slippers are flooded."),
    (". . 4>\n. . . > >\n. . 4>", "The King's soup from Ladle A should come after the Queen's."),
    (". . > >", "The Queen got no soup, and has flooded slippers."),
    (
      ". . 3>\n. . . > >\n. . 4>",
      "The King got too little from Ladle A, and was served out of turn.",
    ),
    (
      ". . 5>\n. . . > > 1>\n. . 4>",
      "The King's soup from Ladle A should come after the Queen's, and the King's slippers are flooded.",
    ),
  )
  last_pour = poured(bench(wall.lines()))
  expect first_complaint(final(last_pour)) == words
}

test "a verdict is about the first unhappy guest, and has each of their complaints and no other" (
  supper: SupperIndex,
  meddling: Meddling,
) {
  set_time_limit(120s)
  last_pour = poured(meddled(supper, meddling))
  report = final(last_pour)
  serving = last_pour.replay.plumbing.staircase.serving
  var complaints = List<Text>()
  for guest in 0..guest_count {
    bowl = report.pour().bowl(guest)
    ahead = if guest == 0 { none } else { report.pour().bowl(guest - 1).arrival }
    is_early = bowl.arrival is some(tick) and ahead is some(previous) and tick <= previous
    is_flooded = last_pour.replay.on_slippers[guest].last() != 0
    if bowl.level == serving and not is_early and not is_flooded { continue }
    words = complaint(report, guest)
    expect words.starts_with("The {guests.title(guest)}")
    expect words.contains("no soup") == (bowl.level == 0)
    expect words.contains("too little") == (0 < bowl.level < serving)
    expect words.contains("too much") == (bowl.level > serving)
    expect (words.contains("out of turn") or words.contains("should come after")) == is_early
    expect words.contains("flooded") == is_flooded
    complaints.push(words)
  }

  expect first_complaint(report) == complaints.first()
}

test "a part that sent only the first of a serving isn't charged with all of it" {
  // The first ladle sends just the right amount.
  extra = poured(bench([". . 4>", ".", ". . 1>"]))
  expect first_complaint(final(extra)) == "The Queen got too much from Ladle A and elsewhere."
}

test "a complaint names a part alone just when it sent all that's in the bowl" (
  supper: SupperIndex,
  meddling: Meddling,
) {
  set_time_limit(120s)
  last_pour = poured(meddled(supper, meddling))
  report = final(last_pour)
  spoonfuls = report.pour().spoonfuls
  for guest, seat in last_pour.replay.plumbing.staircase.seats {
    at_seat = spoonfuls.filter(one => one.cell == seat.bowl or one.cell == seat.guest)
    expect_fair(report, complaint(report, guest), at_seat.filter(one => not one.is_spilled()))
  }
}
