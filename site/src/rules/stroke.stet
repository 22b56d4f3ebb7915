// What a press or a drag on the wall does to the plumbing.
import ./grid { Cell, Side }
import ./parts { Part }
import ./plumbing { Plumbing, Refusal }
import ./wall { Handling }

pub type Intent = fit(Part) | move | erase

pub data Stroke { intent: Intent, from: Cell, to: Cell }

// The same result is shown while the stroke is being made, and kept when it ends.
pub fn Stroke.applied_to(self, take plumbing: Plumbing) -> Plumbing {
  if @handling(plumbing) is :move(_, _) {
    @move_part(edit plumbing)
  } else if @is_run_of_gutters() {
    @lay_gutters(edit plumbing)
  } else if @intent is :fit(part) {
    plumbing.fit(@to, part)
  } else {
    for cell in plumbing.parts.keys() {
      if @covers(cell) { plumbing.remove(cell) }
    }
  }

  plumbing
}

pub fn Stroke.handling(self, plumbing: Plumbing) -> Handling {
  is_move = match @intent {
    :fit(_) => plumbing.parts.has(@from) and not @is_run_of_gutters()
    :move => true
    :erase => false
  }

  if is_move { :move(@from, @to) } else { :in_place }
}

fn Stroke.is_run_of_gutters(self) -> Bool {
  @intent is :fit(:gutter(_)) and @from.column != @to.column
}

fn Stroke.move_part(self, edit plumbing: Plumbing) {
  part = plumbing.part_at(@from) else return
  plumbing.remove(@from)
  plumbing.fit(@to, part)
}

fn Stroke.covers(self, cell: Cell) -> Bool {
  min(@from.column, @to.column) <= cell.column <= max(@from.column, @to.column)
    and min(@from.row, @to.row) <= cell.row <= max(@from.row, @to.row)
}

// The run keeps to the row that it began in, replaces plain gutters, and stops at anything else.
fn Stroke.lay_gutters(self, edit plumbing: Plumbing) {
  side: Side = if @to.column < @from.column { :left } else { :right }
  var cell = @from
  loop {
    if has_plain_gutter(plumbing, cell) { plumbing.remove(cell) }
    if cell != @from and not plumbing.is_free(cell) { return }
    plumbing.fit(cell, :gutter(side))
    if cell.column == @to.column { return }
    cell = cell.beside(side)
  }
}

fn has_plain_gutter(plumbing: Plumbing, cell: Cell) -> Bool {
  plumbing.part_at(cell) is some(:gutter(_))
}

pub fn explain(refusal: Refusal) -> Text {
  match refusal {
    :no_room => "Parts hang on open wall, below the cauldron's rim."
    :taken => "There's a part there already."
    :out_of_stock(kind) => "There are no {kind.plural} left in the box."
  }
}
