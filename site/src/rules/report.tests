import ./bench { Meddling, altered, bench, kitchen_with, meddled, poured }
import ./castle { SupperIndex, suppers }
import ./complaints { first_complaint, happy_guests }
import ./parts { Part }

pub fn final(last_pour: LastPour) -> Report {
  Report { last_pour, tick: last_pour.replay.last_tick(), current: last_pour.wall }
}

fn lines(charts: [Chart]) -> List<Text> { charts.map(chart => "{chart.name}: {chart.note}") }

expect describe([], 0) == "Dry"
expect describe([18, 18, 18, 5, 18], 2) == "Sent 3 × 18 + 5 + 18, holds 2"

test "a cup's chart climbs to its bend and falls to nothing" {
  // Spoonfuls reach the cup on ticks 4, 8 and 12.
  last_pour = poured(bench([". . U2"]))
  charts = Report { ..final(last_pour), tick: 12 }.part_charts()
  expect charts[0].levels == [0, 0, 0, 0, 1, 1, 1, 1, 2, 1, 0, 0, 1] and charts[0].dashed_level == 2
  expect lines(charts) == ["Cup A: Sent 2, holds 1"]
}

test "a ladle's account has what fell past it, and a full cup's has its overflow" {
  ladle = poured(bench([". . 3>"]))
  expect final(ladle).part_charts()[0].account == "Reached 120 = sent 3 + let past 117 + holds 0"

  // Two cups empty into a third together, and each of their three double surges overflows it by 4.
  cup = poured(bench([". . :>", ". . U18 U18", ". . . <", ". . U18"]))
  expect final(cup).part_charts()[2].account == "Reached 120 = sent 108 + let past 12 + holds 0"
}

test "a part's surges add up to what its account says that it sent" (
  supper: SupperIndex,
  meddling: Meddling,
  moment: u16,
) {
  set_time_limit(120s)
  last_pour = poured(meddled(supper, meddling))
  report = Report { ..final(last_pour), tick: Int(moment) % last_pour.replay.moments.size }
  for vessel, account in report.pour().accounts {
    if vessel >= guest_count { expect report.emptyings(vessel).sum() == account.sent }
  }
}

test "the charts name the cup that emptied early, and whose slippers it flooded" {
  // The cup starts on tick 12, and lets out its first spoonful on 13, five cells from the bowl.
  last_pour = poured(bench([". . U3", ". . >"]))
  report = final(last_pour)
  expect lines(report.part_charts()) == ["Cup A: Emptied early for the Queen. Sent 40 × 3"]
  expect lines(report.guest_charts()[..2])
    == ["1 Queen: 3 of 4 at 1.9 s, 117 on slippers from Cup A", "2 King: No soup"]
  expect report.guest_charts()[0].spills.last() == 117
  expect first_complaint(report) == "The Queen got too little from Cup A, and has flooded slippers."
}

test "a part that sent only the first of a flood isn't charged with all of it" {
  // The ladle sends one spoonful to the slippers, and the rest come straight from the cauldron.
  flood = poured(bench([". . 1>", ".", ". . > >", ". . . >"]))
  expect lines(final(flood).guest_charts())[0]
    == "1 Queen: No soup, 120 on slippers from Ladle A and elsewhere"
}

test "old charts follow the letters that are on the wall now" {
  last_pour = poured(bench([".", ". . U2", ". . U1"]))
  current = last_pour.wall.after(1, bench([". . . U9", ". . U2", ". . <1"]), :in_place)
  charts = Report { ..final(last_pour), tick: 0, current }.part_charts()
  expect charts.map(chart => chart.name) == ["Cup B", "Old part"]
}

test "the surges are as large as the tips say" {
  library = poured(suppers[2].solution)
  grand = poured(suppers[8].solution)

  // Four surges fill the cups, and a fifth sets off before the fourth has reached the last bowl.
  expect final(library).emptyings(9) == [18, 18, 18, 18, 18]
  expect final(grand).emptyings(9).all(amount => amount == 10)
}

test "a cup whose soup overtakes its ladle's scoop is the one that's marked as early" {
  changes: List<(Cell, Part?)> = [
    (Cell(6, 3), :gutter(:right)),
    (Cell(14, 8), :gutter(:right)),
    (Cell(18, 8), none),
  ]
  last_pour = poured(altered(suppers[2].solution, changes))
  expect marked(final(last_pour)) == [
    "Cup A: Emptied early for the Nanny. Sent 6 × 18, holds 12",
    "Cup I: Late for the Jester. Sent 8, holds 4",
  ]
}

fn marked(report: Report) -> List<Text> {
  lines(report.part_charts().filter(chart => chart.tone == :bad))
}

test "a chart shows all of its marks" {
  expect marked(final(poured(kitchen_with(1, 3, :cup(7))))) == [
    "Cup B: Sent too much for the Queen. Late for the Queen. Sent 8",
    "Cup C: Emptied early for the King. Sent 6, holds 2",
  ]
}

test "in the Kitchen as it's found, only the three ladles that have no cups are marked" {
  expect marked(final(poured(suppers[0].as_found()))) == [
    "Ladle J: Emptied early for the Bishop. Sent 4 × 2",
    "Ladle M: Emptied early for the Knight. Sent 4 × 2",
    "Ladle O: Emptied early for the Jester. Sent 4 × 2",
  ]
}

test "a cup that never emptied is marked only when the pour has ended" {
  last_pour = poured(kitchen_with(5, 5, :cup(18)))
  report = final(last_pour)
  expect marked(report) == ["Cup D: Never emptied for the Bishop. Holds 12, and hasn't emptied"]
  expect first_complaint(report) == "The Queen's slippers are flooded."
  expect marked(Report { ..report, tick: report.tick - 1 }) == []
}

test "the Tower as it's found has an early cup and a late one, but not by 18 seconds" {
  last_pour = poured(suppers[4].as_found())
  expect marked(final(last_pour)).map(line => Text(line.cut('.').0))
    == ["Cup B: Emptied early for the Knight", "Cup J: Late for the Duchess"]
  expect marked(Report { ..final(last_pour), tick: 270 }) == []
}

test "the same two cups are marked when the Duchess and the Knight tie" {
  last_pour = poured(altered(suppers[4].solution, [(Cell(1, 3), :cup(5))]))
  expect marked(final(last_pour)).map(line => Text(line.cut('.').0))
    == ["Cup B: Emptied early for the Knight", "Cup J: Late for the Duchess"]
}

test "that cup isn't late until the Knight's bowl has filled to a serving" {
  last_pour = poured(altered(suppers[4].solution, [(Cell(1, 3), :cup(5))]))
  serving = last_pour.replay.plumbing.staircase.serving
  full = last_pour.replay.moments.find_where(moment => moment.bowl(5).level == serving)
    else panic("he got too little")
  expect marked(Report { ..final(last_pour), tick: full - 1 }).size == 1
  expect marked(Report { ..final(last_pour), tick: full })[1].starts_with("Cup J: Late")
}

test "any supper is either served, or has a complaint" (supper: SupperIndex, meddling: Meddling) {
  set_time_limit(120s)
  last_pour = poured(meddled(supper, meddling))
  report = final(last_pour)
  expect last_pour.replay.is_served() == (first_complaint(report) is none)
  expect last_pour.replay.is_served() == (happy_guests(report) == 9)
  expect report.guest_charts().count(chart => chart.tone == :bad) == 9 - happy_guests(report)
  expect marked(report).count(line => line.contains("Emptied early")) <= 9 - happy_guests(report)
  if last_pour.replay.is_served() { expect marked(report) == [] }
}

test "the part that's named when soup first lands is still named at the end" (
  supper: SupperIndex,
  meddling: Meddling,
) {
  set_time_limit(120s)
  replay = Replay(meddled(supper, meddling))
  ending = replay.at(replay.last_tick())
  for guest, seat in replay.plumbing.staircase.seats {
    if replay.moments.first_where(moment => moment.bowl(guest).level > 0) is some(first) {
      expect verdict.served_by(ending, guest) == verdict.served_by(first, guest)
    }

    if replay.on_slippers[guest].find_where(amount => amount > 0) is some(tick) {
      expect verdict.flooded_by(ending, seat) == verdict.flooded_by(replay.at(tick), seat)
    }
  }
}

// A sentence that names a sender of this soup has to say whether there were others.
pub fn expect_fair(report: Report, sentence: Str, soup: [Spoonful]) {
  (_, some(blamed)) = sentence.cut_text(" from ") else return
  senders = Set.of(soup.map(spoonful => spoonful.source))
  expect blamed.contains(" and elsewhere") == (senders.size > 1)
  expect soup.any(one => one.source is some(vessel) and blamed.starts_with(report.name(vessel)))
}

test "a bowl chart names a part alone just when it sent all that's on the slippers" (
  supper: SupperIndex,
  meddling: Meddling,
) {
  set_time_limit(120s)
  last_pour = poured(meddled(supper, meddling))
  report = final(last_pour)
  spoonfuls = report.pour().spoonfuls
  for guest, seat in last_pour.replay.plumbing.staircase.seats {
    at_seat = spoonfuls.filter(one => one.cell == seat.bowl or one.cell == seat.guest)
    expect_fair(report, report.guest_note(guest), at_seat.filter(one => one.is_spilled()))
  }
}
