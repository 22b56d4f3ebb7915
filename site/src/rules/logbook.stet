// What's remembered between visits: each supper's plumbing, and how it has gone.
import json { Json }
import ./castle { Supper, SupperIndex }
import ./grid { Cell }
import ./parts { Part }
import ./plumbing { Plumbing }

pub type Standing = untried | botched | served | served_first_time
pub Standing is Json

pub fn Standing.is_served(self) -> Bool { self == :served or self == :served_first_time }

// There's one chance to serve a supper on its first pour.
table after_pour(standing: Standing, was_served: Bool) -> Standing {
  :untried | true  => :served_first_time
  :untried | false => :botched
  :botched | true  => :served
  _        | _     => standing
}

// Trying something new on a supper that has been served costs nothing.
claim every standing: Standing {
  if standing.is_served() { after_pour(standing, false) == standing }
}

data Fitted { cell: Cell, part: Part }
Fitted is Json

// `parts` is none until the player has changed something.
data Entry { parts: List<Fitted>? = none, standing: Standing = :untried }
Entry is Json

pub type Logbook { pub last_opened: SupperIndex = 0, entries: Map<Text, Entry> = Map() }
pub Logbook is Json

pub fn Logbook.new() -> Logbook { Logbook {} }

pub fn Logbook.standing(self, supper: Supper) -> Standing {
  @entries.get(supper.name)?.standing else :untried
}

pub fn Logbook.note_pour(edit self, supper: Supper, was_served: Bool) {
  edit entry = @entries.get_or_insert(supper.name, Entry {})
  entry.standing = after_pour(entry.standing, was_served)
}

pub fn Logbook.keep(edit self, supper: Supper, plumbing: Plumbing) {
  edit entry = @entries.get_or_insert(supper.name, Entry {})
  entry.parts = plumbing.parts.map((cell, part) => Fitted { cell, part })
}

// Saved text can be edited by hand, so a part that doesn't fit is left out.
pub fn Logbook.plumbing(self, supper: Supper) -> Plumbing {
  entry = @entries.get(supper.name) else return supper.as_found()
  parts = entry.parts else return supper.as_found()
  var plumbing = Plumbing(supper.solution.staircase)
  for fitted in parts {
    plumbing.fit(fitted.cell, fitted.part) catch _ { continue }
  }

  plumbing
}
