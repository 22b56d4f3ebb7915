// A chart for each cup and ladle of the last pour.
import ./grid { Cell }
import ./guests
import ./marks { Mark }
import ./pour { Account }
import ./report { Report }
import ./staircase { guest_count }
import ./trail { Trail }

pub data PartChart {
  key vessel: Int,
  // Where the part is now, or none if it has been erased.
  cell: Cell?,
  name: Text,
  note: Text,
  is_marked: Bool,
  // What has become of the soup that reached it.
  account: Text,
  // How much of a guest's soup came by it, if one is being followed.
  share: Text? = none,
  // Its bend or counterweight in the pour, and its level at each tick so far.
  setting: Int,
  levels: List<Int>,
}

// The cups' charts and then the ladles', in the order of their letters.
pub fn by_letter(report: Report) -> List<PartChart> {
  count = report.pour().vessels.size - guest_count
  List
    .filled_by(count, index => part_chart(report, guest_count + index))
    .sorted_by(chart => chart.name[..])
}

// The charts of the cups and ladles that are shown with a trail, in reading order.
pub fn along(report: Report, trail: Trail) -> List<PartChart> {
  var charts = List<PartChart>()
  for vessel, cell in report.pour().vessel_cells {
    if vessel < guest_count or not trail.shows(cell) { continue }
    share = "{trail.count(cell)} of the {guests.title(trail.guest)}'s spoonfuls came by"
    charts.push(PartChart { ..part_chart(report, vessel), share })
  }

  charts
}

// The chart of the part that's in this cell now, if it has one.
pub fn chart_at(report: Report, cell: Cell) -> PartChart? {
  // No part is shown another's chart, let alone that of another kind of part.
  claim if result is some(chart) {
    poured_at = report.pour().vessel_cells[chart.vessel]
    chart.cell == cell
      and report.current.identity(cell) == report.last_pour.wall.identity(poured_at)
      and report.current.plumbing.part_at(cell)?.kind()
        == report.replay().plumbing.part_at(poured_at)?.kind()
  }

  // And none that was in the pour goes without.
  claim every vessel in guest_count..report.pour().vessel_cells.size {
    if report.place(vessel) == cell { result is not none }
  }

  for vessel in guest_count..report.pour().vessel_cells.size {
    if report.place(vessel) == cell { return part_chart(report, vessel) }
  }

  none
}

fn part_chart(report: Report, vessel: Int) -> PartChart {
  cell = report.pour().vessel_cells[vessel]
  earned = Mark.all.filter_map(mark => mark_sentence(report, vessel, mark))
  history = describe(emptyings(report, vessel), report.pour().vessels[vessel].level())
  PartChart {
    vessel,
    cell: report.place(vessel),
    name: report.name(vessel),
    note: earned.join("") + history,
    is_marked: not earned.is_empty(),
    account: account(report, vessel),
    setting: report.replay().plumbing.part_at(cell)?.setting()
      else panic("a vessel has no setting"),
    levels: report.levels(vessel),
  }
}

fn mark_sentence(report: Report, vessel: Int, mark: Mark) -> Text? {
  guest = try marks.victim(report.pour(), report.replay().plumbing, vessel, mark)
  "{mark.title} for the {guests.title(guest)}. "
}

fn account(report: Report, vessel: Int) -> Text {
  Account { reached, sent, let_past } = report.pour().accounts[vessel]
  holds = report.pour().vessels[vessel].level()
  "Reached {reached} = sent {sent} + let past {let_past} + holds {holds}"
}

// How much left each time that the vessel emptied, counting a surge that's still going.
fn emptyings(report: Report, vessel: Int) -> List<Int> {
  var amounts = List<Int>(), amount = 0
  for tick in 0..report.tick {
    state = report.replay().at(tick).vessels[vessel]
    if state.is_still() or state.level() == 0 { continue }
    amount += 1
    if state.level() == 1 { amounts.push(replace(edit amount, 0)) }
  }

  if amount > 0 { amounts.push(amount) }
  amounts
}

// Repeats are shortened, as in "Sent 3 × 18 + 5, holds 2".
fn describe(surges: [Int], level: Int) -> Text {
  if surges.is_empty() {
    return if level == 0 { "Dry" } else { "Holds {level}, and hasn't emptied" }
  }

  var terms = List<Text>(), repeats = 0
  for index, amount in surges {
    repeats += 1
    if surges.get(index + 1) == amount { continue }
    terms.push(if repeats == 1 { "{amount}" } else { "{repeats} × {amount}" })
    repeats = 0
  }

  "Sent {terms.join(" + ")}" + (if level > 0 { ", holds {level}" } else { "" })
}
