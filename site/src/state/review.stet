// What the panel says about the latest pour.
import ../rules/bowl_charts
import ../rules/complaints
import ../rules/grid { Cell }
import ../rules/part_charts { PartChart }
import ../rules/report { Report }
import ../rules/trail { Trail }
import ../rules/turns
import ./hand
import ./playback
import ./pouring
import ./workshop

pub table Sheet | title: Str {
  plumb         | "Plumb"
  parts         | "Cup charts"
  bowls         | "Bowl charts"
}

pub var sheet = Sheet.plumb

pub live trail: Trail? = if playback.followed is some(guest) {
  playback.last_pour.map(last_pour => Trail(last_pour.replay, playback.tick, guest))
} else {
  none
}

// There's no answer until there has been a pour.
fn ask<T: Owned>(question: fn(Report) -> T?) -> T? {
  last_pour = try playback.last_pour
  question(Report { last_pour, tick: playback.tick, current: workshop.wall })
}

// Each of these is worked out only while it's shown.
pub live bowl_charts = ask(report => bowl_charts.in_line(report)) else []
pub live part_charts = ask(report => listed_parts(report)) else []
pub live picked_chart = ask(report => part_charts.chart_at(report, try hand.selected))
pub live order = ask(report => turns.so_far(report.pour())) else []
pub live happy_guests = ask(report => complaints.happy_guests(report)) else 0
pub live first_unhappy = ask(report => complaints.first_unhappy(report))
pub live complaint = ask(report => complaints.first_complaint(report))

fn listed_parts(report: Report) -> List<PartChart> {
  match @trail {
    some(trail) => part_charts.along(report, trail)
    none => part_charts.by_letter(report)
  }
}

pub fn open(chosen: Sheet) { @sheet = chosen }

pub fn inspect(cell: Cell?) {
  hand.select(cell)
  @sheet = :plumb
}

pub fn follow(guest: Int) {
  // Following edits no plumbing, leaves the pour alone, and saves no ★, ✓ or chance.
  claim never uses workshop.change_to
  claim never uses pouring.pour_or_pause
  claim never uses playback.mop_up
  claim never uses playback.pause
  claim never uses playback.resume
  claim never uses playback.wind_to
  claim never uses Storage

  playback.follow(guest)
  @sheet = :parts
}

// The charts come up when the soup starts, and the tools when it's mopped up.
task follow_pour {
  restart on playback.phase == :dry

  @sheet = if playback.phase == :dry { :plumb } else { :parts }
}
