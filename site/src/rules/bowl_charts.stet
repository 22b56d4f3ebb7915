// A chart for each guest, of what's in their bowl and on their slippers.
import ./guests
import ./report { Report }
import ./staircase { guest_count }
import ./timing { in_seconds }
import ./verdict

pub type Tone = plain | good | bad

pub data BowlChart {
  key guest: Int,
  name: Text,
  note: Text,
  tone: Tone,
  serving: Int,
  // How much was in the bowl, and on the slippers, at each tick so far.
  levels: List<Int>,
  spills: List<Int>,
}

pub fn in_line(report: Report) -> List<BowlChart> {
  List.filled_by(guest_count, guest => bowl_chart(report, guest))
}

fn bowl_chart(report: Report, guest: Int) -> BowlChart {
  BowlChart {
    guest,
    name: guests.place_card(guest),
    note: note(report, guest),
    tone: tone(report, guest),
    serving: report.replay().plumbing.staircase.serving,
    levels: report.levels(guest),
    spills: report.replay().on_slippers[guest][..report.tick + 1],
  }
}

fn tone(report: Report, guest: Int) -> Tone {
  if report.service(guest).is_perfect() { return :good }
  if report.has_complaint(guest) { :bad } else { :plain }
}

fn note(report: Report, guest: Int) -> Text {
  pour = report.pour()
  service = report.service(guest)
  staircase = report.replay().plumbing.staircase
  var words: Text = match pour.bowl(guest).arrival {
    some(tick) => "{service.amount} of {staircase.serving} at {in_seconds(tick)}"
    none => if pour.is_over() { "No soup" } else { "Waiting" }
  }

  if service.is_out_of_turn { words.add(", out of turn") }
  if service.on_slippers > 0 { words.add(", {service.on_slippers} on slippers") }
  seat = staircase.seats[guest]
  words + report.from_whom(verdict.flooded_by(pour, seat), verdict.soup_on_slippers(pour, seat))
}
