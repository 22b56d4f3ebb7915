// What the panel says about the latest pour.
import ../rules/bowl_charts { BowlChart }
import ../rules/complaints
import ../rules/grid { Cell }
import ../rules/last_pour { LastPour }
import ../rules/part_charts { PartChart }
import ../rules/report { Report }
import ../rules/trail { Trail }
import ../rules/turns { Turn }
import ./hand
import ./playback
import ./pouring
import ./workshop

pub table Sheet | title: Str {
  plumb         | "Plumb"
  parts         | "Cup charts"
  bowls         | "Bowl charts"
}

pub var sheet = Sheet.plumb

data Findings {
  bowl_charts: List<BowlChart> = [],
  part_charts: List<PartChart> = [],
  order: List<Turn> = [],
  first_unhappy: Int? = none,
  complaint: Text? = none,
  happy_guests: Int = 0,
}

pub live trail: Trail? = if playback.replay is some(replay) and playback.followed is some(guest) {
  Trail(replay, playback.tick, guest)
} else {
  none
}

live findings = if playback.last_pour is some(last_pour) {
  find(report_on(last_pour), @trail)
} else {
  Findings {}
}

pub live bowl_charts = @findings.bowl_charts
pub live part_charts = @findings.part_charts
pub live order = @findings.order
pub live first_unhappy = @findings.first_unhappy
pub live complaint = @findings.complaint
pub live happy_guests = @findings.happy_guests

pub live picked_chart = if playback.last_pour is some(last_pour) and hand.selected is some(cell) {
  part_charts.chart_at(report_on(last_pour), cell)
} else {
  none
}

fn report_on(last_pour: LastPour) -> Report {
  Report { last_pour, tick: playback.tick, current: workshop.wall }
}

fn find(report: Report, followed: Trail?) -> Findings {
  Findings {
    bowl_charts: bowl_charts.in_line(report),
    part_charts: followed.map(along => part_charts.along(report, along)) else part_charts.by_letter(report),
    order: turns.so_far(report.pour()),
    first_unhappy: complaints.first_unhappy(report),
    complaint: complaints.first_complaint(report),
    happy_guests: complaints.happy_guests(report),
  }
}

pub fn open(chosen: Sheet) { @sheet = chosen }

pub fn inspect(cell: Cell?) {
  hand.select(cell)
  @sheet = :plumb
}

pub fn follow(guest: Int) {
  // Following edits no plumbing, leaves the pour alone, and saves no star, tick or chance.
  claim never uses workshop.change_to
  claim never uses pouring.pour_or_pause
  claim never uses playback.mop_up
  claim never uses playback.pause
  claim never uses playback.resume
  claim never uses playback.wind_to
  claim never uses Storage

  playback.follow(guest)
  @sheet = :parts
}

// The charts come up when the soup starts, and the tools when it's mopped up.
task follow_pour {
  restart on playback.phase == :dry

  @sheet = if playback.phase == :dry { :plumb } else { :parts }
}
