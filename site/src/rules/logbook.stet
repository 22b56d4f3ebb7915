// What's remembered between visits: each supper's plumbing, and how it has gone.
import json { Json }
import ./castle { Supper, SupperIndex }
import ./grid { Cell }
import ./parts { Part }
import ./plumbing { Plumbing }
import ./replay { Replay }

pub type Standing = untried | botched | served | served_first_time
pub Standing is Json

pub fn Standing.is_served(self) -> Bool { self == :served or self == :served_first_time }

// There's one chance to serve a supper on its first pour.
table after_pour(standing: Standing, was_served: Bool) -> Standing {
  :untried | true  => :served_first_time
  :untried | false => :botched
  :botched | true  => :served
  _        | _     => standing
}

// Trying something new on a supper that has been served costs nothing.
claim every standing: Standing {
  if standing.is_served() { after_pour(standing, false) == standing }
}

data Fitted { cell: Cell, part: Part }
Fitted is Json

// `parts` is none until the player has changed something.
data Entry { parts: List<Fitted>? = none, standing: Standing = :untried }
Entry is Json

pub type Logbook { pub readonly last_opened: SupperIndex = 0, entries: Map<Text, Entry> = Map() }
  // A first chance never comes back, and a ★ or a ✓ is never taken away.
  claim every pub method {
    every supper: Supper { kept_record(old @standing(supper), @standing(supper)) }
  }
  // Nothing but a pour earns either.
  claim every pub method except [note_pour] {
    every supper: Supper {
      if @standing(supper) is :served | :served_first_time {
        @standing(supper) == old @standing(supper)
      }
    }
  }
  // Saved plumbing is lost only to newer plumbing for the same supper.
  claim every pub method except [keep] {
    every supper: Supper { @saved_parts(supper) == old @saved_parts(supper) }
  }

pub Logbook is Json

spec fn kept_record(before: Standing, after: Standing) -> Bool {
  match before {
    :untried => true
    :botched => after == :botched or after == :served
    :served | :served_first_time => after == before
  }
}

pub fn Logbook.new() -> Logbook {
  claim every supper: Supper { result.standing(supper) == :untried }

  Logbook {}
}

pub fn Logbook.open(edit self, index: SupperIndex) { @last_opened = index }

pub fn Logbook.standing(self, supper: Supper) -> Standing {
  @entries.get(supper.name)?.standing else :untried
}

pub fn Logbook.note_pour(edit self, supper: Supper, replay: Replay) {
  require replay.plumbing.staircase == supper.solution.staircase

  // Only a perfect first pour earns a star, and any pour uses up the chance.
  spec before = old @standing(supper)
  claim (@standing(supper) == :served_first_time)
    == (before == :served_first_time or (before == :untried and replay.is_served()))
  claim @standing(supper) != :untried
  claim (@standing(supper) == :served)
    == (before == :served or (before == :botched and replay.is_served()))
  claim every other: Supper {
    other.name == supper.name or @standing(other) == old @standing(other)
  }

  @note_outcome(supper, replay.is_served())
}

// Uses up the first chance, as a bad pour does.
pub fn Logbook.forfeit(edit self, supper: Supper) {
  claim @standing(supper) != :untried
  claim every other: Supper {
    other.name == supper.name or @standing(other) == old @standing(other)
  }

  @note_outcome(supper, false)
}

fn Logbook.note_outcome(edit self, supper: Supper, was_served: Bool) {
  edit entry = @entries.get_or_insert(supper.name, Entry {})
  entry.standing = after_pour(entry.standing, was_served)
}

pub fn Logbook.keep(edit self, supper: Supper, plumbing: Plumbing) {
  claim @saved_parts(supper) == plumbing.parts.map((cell, part) => Fitted { cell, part })
  claim every other: Supper { @standing(other) == old @standing(other) }
  claim every other: Supper {
    other.name == supper.name or @saved_parts(other) == old @saved_parts(other)
  }

  edit entry = @entries.get_or_insert(supper.name, Entry {})
  entry.parts = plumbing.parts.map((cell, part) => Fitted { cell, part })
}

fn Logbook.saved_parts(self, supper: Supper) -> List<Fitted>? {
  (try @entries.get(supper.name)).parts
}

// Saved text can be edited by hand, so a part that doesn't fit is left out.
pub fn Logbook.plumbing(self, supper: Supper) -> Plumbing {
  parts = @saved_parts(supper) else return supper.as_found()
  var plumbing = Plumbing(supper.solution.staircase)
  for fitted in parts {
    plumbing.fit(fitted.cell, fitted.part) catch _ { continue }
  }

  plumbing
}
