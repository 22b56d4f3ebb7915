// The last pour as the panel sees it: at the time shown, and with its parts wherever they hang now.
// The charts and the verdict's words are made from this, so none of them looks beyond that time.
import ./grid { Cell }
import ./last_pour { LastPour }
import ./pour { Pour }
import ./replay { Replay }
import ./spoonful { Spoonful }
import ./verdict { Service }
import ./wall { Wall }

// The wall may have been changed since the pour. Parts go by their places and names on the
// `current` one, so that the charts match their tags.
pub data Report { last_pour: read LastPour, tick: Int, current: Wall }

pub fn Report.replay(self) -> read Replay { @last_pour.replay }

pub fn Report.pour(self) -> read Pour { @replay().at(@tick) }

// A vessel's level at each tick so far.
pub fn Report.levels(self, vessel: Int) -> List<Int> {
  List.filled_by(@tick + 1, tick => @replay().at(tick).vessels[vessel].level())
}

pub fn Report.service(self, guest: Int) -> Service {
  verdict.service(@pour(), @replay().plumbing.staircase, guest)
}

pub fn Report.has_complaint(self, guest: Int) -> Bool {
  service = @service(guest)
  service.is_spoiled() or (service.portion == :waiting and @pour().is_over())
}

// Where a cup or a ladle of the pour hangs now, or none if it has been erased.
pub fn Report.place(self, vessel: Int) -> Cell? {
  @current.find(@last_pour.wall, @pour().vessel_cells[vessel])
}

pub fn Report.name(self, vessel: Int) -> Text {
  cell = @place(vessel) else return "Old part"
  @current.plumbing.name_at(cell) else panic("a cup or a ladle has no name")
}

// A phrase such as " from Cup B". Only the part that sent the first of the soup is named, but it
// isn't charged with the rest.
pub fn Report.from_whom(self, first_sender: Int?, soup: [Spoonful]) -> Text {
  vessel = first_sender else return ""
  is_alone = soup.all(spoonful => spoonful.source == vessel)
  " from {@name(vessel)}" + (if is_alone { "" } else { " and elsewhere" })
}
