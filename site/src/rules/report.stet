// The level charts, and what they have to say. Nothing here looks beyond the tick that's given.
import ./grid { Cell }
import ./guests
import ./last_pour { LastPour }
import ./marks { Mark }
import ./pour { Account, Pour }
import ./replay { Replay }
import ./spoonful { Spoonful }
import ./staircase { guest_count }
import ./timing { in_seconds }
import ./trail { Trail }
import ./turns { Turn }
import ./verdict { Service }
import ./wall { Wall }

pub type Tone = plain | good | bad

pub data Chart {
  key vessel: Int,
  // Where it is now, or none for a part that has been erased.
  cell: Cell?,
  name: Text,
  note: Text,
  tone: Tone,
  // For a cup or a ladle, what has become of the soup that reached it.
  account: Text? = none,
  // And how much of the followed guest's soup came by it.
  share: Text? = none,
  // The level at each tick so far, and the one at which the vessel empties or the guest is content.
  levels: List<Int>,
  dashed_level: Int,
  // For a guest, how much was on their slippers at each tick.
  spills: List<Int> = [],
}

// The wall may have been changed since the pour. Parts go by their places and names on the
// `current` one, so that the charts match their tags.
pub data Report { last_pour: read LastPour, tick: Int, current: Wall }

fn Report.replay(self) -> read Replay { @last_pour.replay }

pub fn Report.pour(self) -> read Pour { @replay().at(@tick) }

pub fn Report.service(self, guest: Int) -> Service {
  verdict.service(@pour(), @replay().plumbing.staircase, guest)
}

// Where a cup or a ladle of the pour hangs now.
fn Report.place(self, vessel: Int) -> Cell? {
  @current.find(@last_pour.wall, @pour().vessel_cells[vessel])
}

pub fn Report.name(self, vessel: Int) -> Text {
  cell = @place(vessel) else return "Old part"
  @current.plumbing.name_at(cell) else panic("a cup or a ladle has no name")
}

fn Report.levels(self, vessel: Int) -> List<Int> {
  List.filled_by(@tick + 1, tick => @replay().at(tick).vessels[vessel].level())
}

pub fn Report.guest_charts(self) -> List<Chart> {
  List.filled_by(guest_count, guest => @guest_chart(guest))
}

pub fn Report.order(self) -> List<Turn> { turns.so_far(@pour()) }

fn Report.guest_chart(self, guest: Int) -> Chart {
  service = @service(guest)
  Chart {
    vessel: guest,
    cell: @pour().vessel_cells[guest],
    name: guests.place_card(guest),
    note: @guest_note(guest),
    tone: if service.is_perfect() { :good } else if @has_complaint(guest) { :bad } else { :plain },
    levels: @levels(guest),
    dashed_level: @replay().plumbing.staircase.serving,
    spills: @replay().on_slippers[guest][..@tick + 1],
  }
}

pub fn Report.has_complaint(self, guest: Int) -> Bool {
  service = @service(guest)
  service.is_spoiled() or (service.portion == :waiting and @pour().is_over())
}

fn Report.guest_note(self, guest: Int) -> Text {
  service = @service(guest)
  staircase = @replay().plumbing.staircase
  var note: Text = match @pour().bowl(guest).arrival {
    some(tick) => "{service.amount} of {staircase.serving} at {in_seconds(tick)}"
    none => if @pour().is_over() { "No soup" } else { "Waiting" }
  }

  if service.is_out_of_turn { note.add(", out of turn") }
  if service.on_slippers > 0 { note.add(", {service.on_slippers} on slippers") }
  seat = staircase.seats[guest]
  note + @from_whom(verdict.flooded_by(@pour(), seat), verdict.soup_on_slippers(@pour(), seat))
}

// Only the part that sent the first of the soup is named, but it isn't charged with the rest.
pub fn Report.from_whom(self, first_sender: Int?, soup: [Spoonful]) -> Text {
  vessel = first_sender else return ""
  is_alone = soup.all(spoonful => spoonful.source == vessel)
  " from {@name(vessel)}" + (if is_alone { "" } else { " and elsewhere" })
}

// The cups' charts and then the ladles', in the order of their letters.
pub fn Report.part_charts(self) -> List<Chart> {
  count = @pour().vessels.size - guest_count
  List
    .filled_by(count, index => @part_chart(guest_count + index))
    .sorted_by(chart => chart.name[..])
}

// The charts of the cups and ladles that are shown with a trail, in reading order.
pub fn Report.charts_along(self, trail: Trail) -> List<Chart> {
  var charts = List<Chart>()
  for vessel, cell in @pour().vessel_cells {
    if vessel < guest_count or not trail.shows(cell) { continue }
    share = "{trail.count(cell)} of the {guests.title(trail.guest)}'s spoonfuls came by"
    charts.push(Chart { ..@part_chart(vessel), share })
  }

  charts
}

// The chart of the part that's in this cell now, if it has one.
pub fn Report.chart_at(self, cell: Cell) -> Chart? {
  // No part is shown another's chart, let alone that of another kind of part.
  claim if result is some(chart) {
    poured_at = @pour().vessel_cells[chart.vessel]
    chart.cell == cell
      and @current.identity(cell) == @last_pour.wall.identity(poured_at)
      and @current.plumbing.part_at(cell)?.kind() == @replay().plumbing.part_at(poured_at)?.kind()
  }

  // And none that was in the pour goes without.
  claim every vessel in guest_count..@pour().vessel_cells.size {
    if @place(vessel) == cell { result is not none }
  }

  for vessel in guest_count..@pour().vessel_cells.size {
    if @place(vessel) == cell { return @part_chart(vessel) }
  }

  none
}

fn Report.part_chart(self, vessel: Int) -> Chart {
  cell = @pour().vessel_cells[vessel]
  earned = Mark.all.filter_map(mark => @mark_sentence(vessel, mark))
  history = describe(@emptyings(vessel), @pour().vessels[vessel].level())
  Chart {
    vessel,
    cell: @place(vessel),
    name: @name(vessel),
    note: earned.join("") + history,
    tone: if earned.is_empty() { :plain } else { :bad },
    account: @account(vessel),
    levels: @levels(vessel),
    dashed_level: @replay().plumbing.part_at(cell)?.setting() else panic("a vessel has no setting"),
  }
}

fn Report.mark_sentence(self, vessel: Int, mark: Mark) -> Text? {
  guest = try marks.victim(@pour(), @replay().plumbing, vessel, mark)
  "{mark.title} for the {guests.title(guest)}. "
}

fn Report.account(self, vessel: Int) -> Text {
  Account { reached, sent, let_past } = @pour().accounts[vessel]
  holds = @pour().vessels[vessel].level()
  "Reached {reached} = sent {sent} + let past {let_past} + holds {holds}"
}

// How much left each time that the vessel emptied, counting a surge that's still going.
fn Report.emptyings(self, vessel: Int) -> List<Int> {
  var amounts = List<Int>(), amount = 0
  for tick in 0..@tick {
    state = @replay().at(tick).vessels[vessel]
    if state.is_still() or state.level() == 0 { continue }
    amount += 1
    if state.level() == 1 { amounts.push(replace(edit amount, 0)) }
  }

  if amount > 0 { amounts.push(amount) }
  amounts
}

// Repeats are shortened, as in "Sent 3 × 18 + 5, holds 2".
fn describe(emptyings: [Int], level: Int) -> Text {
  if emptyings.is_empty() {
    return if level == 0 { "Dry" } else { "Holds {level}, and hasn't emptied" }
  }

  var terms = List<Text>(), repeats = 0
  for index, amount in emptyings {
    repeats += 1
    if emptyings.get(index + 1) == amount { continue }
    terms.push(if repeats == 1 { "{amount}" } else { "{repeats} × {amount}" })
    repeats = 0
  }

  "Sent {terms.join(" + ")}" + (if level > 0 { ", holds {level}" } else { "" })
}
