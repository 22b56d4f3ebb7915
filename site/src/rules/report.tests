// Whether the charts and the verdict tell the same story, and helpers for the tests of each.
import ./bench { Meddling, bench, meddled, poured }
import ./bowl_charts { in_line }
import ./castle { SupperIndex }
import ./complaints { first_complaint, happy_guests }
import ./part_charts { by_letter, marked }

pub fn final(last_pour: LastPour) -> Report {
  Report { last_pour, tick: last_pour.replay.last_tick(), current: last_pour.wall }
}

test "the charts name the cup that emptied early, and whose slippers it flooded" {
  // The cup starts on tick 12, and lets out its first spoonful on 13, five cells from the bowl.
  last_pour = poured(bench([". . U3", ". . >"]))
  report = final(last_pour)
  expect by_letter(report).size == 1
  expect marked(report) == ["Cup A: Emptied early for the Queen. Sent 40 × 3"]
  expect in_line(report)[..2].map(chart => "{chart.name}: {chart.note}")
    == ["1 Queen: 3 of 4 at 1.9 s, 117 on slippers from Cup A", "2 King: No soup"]
  expect in_line(report)[0].spills.last() == 117
  expect first_complaint(report) == "The Queen got too little from Cup A, and has flooded slippers."
}

test "any supper is either served, or has a complaint" (supper: SupperIndex, meddling: Meddling) {
  set_time_limit(120s)
  last_pour = poured(meddled(supper, meddling))
  report = final(last_pour)
  expect last_pour.replay.is_served() == (first_complaint(report) is none)
  expect last_pour.replay.is_served() == (happy_guests(report) == 9)
  expect in_line(report).count(chart => chart.tone == :bad) == 9 - happy_guests(report)
  expect marked(report).count(line => line.contains("Emptied early")) <= 9 - happy_guests(report)
  if last_pour.replay.is_served() { expect marked(report) == [] }
}

// A sentence that names a sender of this soup has to say whether there were others.
pub fn expect_fair(report: Report, sentence: Str, soup: [Spoonful]) {
  (_, some(blamed)) = sentence.cut_text(" from ") else return
  senders = Set.of(soup.map(spoonful => spoonful.source))
  expect blamed.contains(" and elsewhere") == (senders.size > 1)
  expect soup.any(one => one.source is some(vessel) and blamed.starts_with(report.name(vessel)))
}
