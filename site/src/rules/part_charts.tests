import ./bench { Meddling, altered, bench, kitchen_with, meddled, poured, tied_tower }
import ./castle { SupperIndex, suppers }
import ./complaints { first_complaint }
import ./parts { Part }
import ./report { final }

fn lines(charts: [PartChart]) -> List<Text> { charts.map(chart => "{chart.name}: {chart.note}") }

pub fn marked(report: Report) -> List<Text> {
  lines(by_letter(report).filter(chart => chart.is_marked))
}

expect describe([], 0) == "Dry"
expect describe([18, 18, 18, 5, 18], 2) == "Sent 3 × 18 + 5 + 18, holds 2"

test "a cup's chart climbs to its bend and falls to nothing" {
  // Spoonfuls reach the cup on ticks 4, 8 and 12.
  last_pour = poured(bench([". . U2"]))
  charts = by_letter(Report { ..final(last_pour), tick: 12 })
  expect charts[0].levels == [0, 0, 0, 0, 1, 1, 1, 1, 2, 1, 0, 0, 1] and charts[0].setting == 2
  expect lines(charts) == ["Cup A: Sent 2, holds 1"]
}

test "a ladle's account has what fell past it, and a full cup's has its overflow" {
  ladle = poured(bench([". . 3>"]))
  expect by_letter(final(ladle))[0].account == "Reached 120 = sent 3 + let past 117 + holds 0"

  // Two cups empty into a third together, and each of their three double surges overflows it by 4.
  cup = poured(bench([". . :>", ". . U18 U18", ". . . <", ". . U18"]))
  expect by_letter(final(cup))[2].account == "Reached 120 = sent 108 + let past 12 + holds 0"
}

test "a part's surges add up to what its account says that it sent" (
  supper: SupperIndex,
  meddling: Meddling,
  moment: u16,
) {
  set_time_limit(120s)
  last_pour = poured(meddled(supper, meddling))
  report = Report { ..final(last_pour), tick: Int(moment) % last_pour.replay.moments.size }
  for vessel, account in report.pour().accounts {
    if vessel >= guest_count { expect emptyings(report, vessel).sum() == account.sent }
  }
}

test "old charts follow the letters that are on the wall now" {
  last_pour = poured(bench([".", ". . U2", ". . U1"]))
  current = last_pour.wall.after(1, bench([". . . U9", ". . U2", ". . <1"]), :in_place)
  charts = by_letter(Report { ..final(last_pour), tick: 0, current })
  expect charts.map(chart => chart.name) == ["Cup B", "Old part"]
}

test "the surges are as large as the tips say" {
  library = poured(suppers[2].solution)
  grand = poured(suppers[8].solution)

  // Four surges fill the cups, and a fifth sets off before the fourth has reached the last bowl.
  expect emptyings(final(library), 9) == [18, 18, 18, 18, 18]
  expect emptyings(final(grand), 9).all(amount => amount == 10)
}

test "a cup whose soup overtakes its ladle's scoop is the one that's marked as early" {
  changes: List<(Cell, Part?)> = [
    (Cell(6, 3), :gutter(:right)),
    (Cell(14, 8), :gutter(:right)),
    (Cell(18, 8), none),
  ]
  last_pour = poured(altered(suppers[2].solution, changes))
  expect marked(final(last_pour)) == [
    "Cup A: Emptied early for the Nanny. Sent 6 × 18, holds 12",
    "Cup I: Late for the Jester. Sent 8, holds 4",
  ]
}

test "a chart shows all of its marks" {
  expect marked(final(poured(kitchen_with(1, 3, :cup(7))))) == [
    "Cup B: Sent too much for the Queen. Late for the Queen. Sent 8",
    "Cup C: Emptied early for the King. Sent 6, holds 2",
  ]
}

test "in the Kitchen as it's found, only the three ladles that have no cups are marked" {
  expect marked(final(poured(suppers[0].as_found()))) == [
    "Ladle J: Emptied early for the Bishop. Sent 4 × 2",
    "Ladle M: Emptied early for the Knight. Sent 4 × 2",
    "Ladle O: Emptied early for the Jester. Sent 4 × 2",
  ]
}

test "a cup that never emptied is marked only when the pour has ended" {
  last_pour = poured(kitchen_with(5, 5, :cup(18)))
  report = final(last_pour)
  expect marked(report) == ["Cup D: Never emptied for the Bishop. Holds 12, and hasn't emptied"]
  expect first_complaint(report) == "The Queen's slippers are flooded."
  expect marked(Report { ..report, tick: report.tick - 1 }) == []
}

test "the Tower as it's found has an early cup and a late one, but not by 18 seconds" {
  last_pour = poured(suppers[4].as_found())
  expect marked(final(last_pour)).map(line => Text(line.cut('.').0))
    == ["Cup B: Emptied early for the Knight", "Cup J: Late for the Duchess"]
  expect marked(Report { ..final(last_pour), tick: 270 }) == []
}

test "when the Duchess and the Knight tie, his cup is marked as early and hers as late" {
  last_pour = poured(tied_tower())
  expect marked(final(last_pour)).map(line => Text(line.cut('.').0))
    == ["Cup B: Emptied early for the Knight", "Cup J: Late for the Duchess"]
}

test "in a tie, the Duchess's cup isn't late until the Knight's bowl has filled to a serving" {
  last_pour = poured(tied_tower())
  serving = last_pour.replay.plumbing.staircase.serving
  full = last_pour.replay.moments.find_where(moment => moment.bowl(5).level == serving)
    else panic("he got too little")
  expect marked(Report { ..final(last_pour), tick: full - 1 }).size == 1
  expect marked(Report { ..final(last_pour), tick: full })[1].starts_with("Cup J: Late")
}
