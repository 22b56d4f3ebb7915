// What a press or a drag on the wall does to the plumbing.
import ./grid { Cell, Side }
import ./parts { Part }
import ./plumbing { Plumbing, Refusal }

pub type Intent = fit(Part) | move | erase

pub data Stroke { intent: Intent, from: Cell, to: Cell }

// The same result is shown while the stroke is being made, and kept when it ends.
pub fn Stroke.applied_to(self, take plumbing: Plumbing) -> Plumbing {
  match @intent {
    :fit(:gutter(_)) if @from.column != @to.column => @lay_gutters(edit plumbing)
    :fit(part) => plumbing.fit(@to, part)
    :move => @move_part(edit plumbing)
    :erase => for cell in plumbing.parts.keys() {
      if @covers(cell) { plumbing.remove(cell) }
    }
  }

  plumbing
}

fn Stroke.move_part(self, edit plumbing: Plumbing) {
  part = plumbing.part_at(@from) else return
  plumbing.remove(@from)
  plumbing.fit(@to, part)
}

fn Stroke.covers(self, cell: Cell) -> Bool {
  min(@from.column, @to.column) <= cell.column <= max(@from.column, @to.column)
    and min(@from.row, @to.row) <= cell.row <= max(@from.row, @to.row)
}

// The run keeps to the row that it began in, and stops at the first thing in its way.
fn Stroke.lay_gutters(self, edit plumbing: Plumbing) {
  side: Side = if @to.column < @from.column { :left } else { :right }
  var cell = @from
  plumbing.fit(cell, :gutter(side))
  while cell.column != @to.column and plumbing.is_free(cell.beside(side)) {
    cell = cell.beside(side)
    plumbing.fit(cell, :gutter(side))
  }
}

pub fn explain(refusal: Refusal) -> Text {
  match refusal {
    :no_room => "Parts hang on open wall, below the cauldron's rim."
    :taken => "There's a part there already."
    :out_of_stock(kind) => "There are no {kind.plural} left in the box."
  }
}
