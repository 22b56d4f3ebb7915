// What the panel says about the latest pour.
import ../rules/bowl_charts
import ../rules/complaints
import ../rules/grid { Cell }
import ../rules/part_charts { PartChart }
import ../rules/report { Report }
import ../rules/trail { Trail }
import ../rules/turns
import ./hand
import ./playback
import ./pouring
import ./workshop

pub table Sheet | title: Str {
  plumb         | "Plumb"
  parts         | "Cup charts"
  bowls         | "Bowl charts"
}

pub var sheet = Sheet.plumb

live report: Report? = if playback.last_pour is some(last_pour) {
  Report { last_pour, tick: playback.tick, current: workshop.wall }
} else {
  none
}

pub live trail: Trail? = if playback.replay is some(replay) and playback.followed is some(guest) {
  Trail(replay, playback.tick, guest)
} else {
  none
}

// Each of these is worked out only while a view shows it.
pub live bowl_charts = @report.map(report => bowl_charts.in_line(report)) else []
pub live order = @report.map(report => turns.so_far(report.pour())) else []
pub live happy_guests = @report.map(report => complaints.happy_guests(report)) else 0

pub live first_unhappy = if @report is some(report) {
  complaints.first_unhappy(report)
} else {
  none
}

pub live complaint = if @report is some(report) { complaints.first_complaint(report) } else { none }

pub live part_charts: List<PartChart> = match (@report, @trail) {
  (some(report), some(trail)) => part_charts.along(report, trail)
  (some(report), none) => part_charts.by_letter(report)
  (none, _) => []
}

pub live picked_chart = if @report is some(report) and hand.selected is some(cell) {
  part_charts.chart_at(report, cell)
} else {
  none
}

pub fn open(chosen: Sheet) { @sheet = chosen }

pub fn inspect(cell: Cell?) {
  hand.select(cell)
  @sheet = :plumb
}

pub fn follow(guest: Int) {
  // Following edits no plumbing, leaves the pour alone, and saves no ★, ✓ or chance.
  claim never uses workshop.change_to
  claim never uses pouring.pour_or_pause
  claim never uses playback.mop_up
  claim never uses playback.pause
  claim never uses playback.resume
  claim never uses playback.wind_to
  claim never uses Storage

  playback.follow(guest)
  @sheet = :parts
}

// The charts come up when the soup starts, and the tools when it's mopped up.
task follow_pour {
  restart on playback.phase == :dry

  @sheet = if playback.phase == :dry { :plumb } else { :parts }
}
