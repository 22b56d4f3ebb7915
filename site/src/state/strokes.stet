// What a press or a drag on the picture means: which cell it's in, and whether it works on the
// plumbing or follows a guest.
import ../paint/layout { Point }
import ../rules/grid { Cell }
import ./hand
import ./playback
import ./review
import ./workshop

// Guests can be clicked only while there's soup on the stairs.
fn guest_at(cell: Cell) -> Int? {
  if playback.phase == :dry { none } else { workshop.plumbing.staircase.guest_at(cell) }
}

fn cell_under(event: PointerEvent) -> Cell {
  point = Point(event.x, event.y) * (layout.width / event.width)
  is_plumbing = playback.phase == :dry or (hand.drag is some(drag) and guest_at(drag.from) is none)
  if is_plumbing {
    layout.cell_at(workshop.plumbing, point)
  } else {
    layout.cell_or_guest_at(workshop.plumbing, point)
  }
}

pub fn begin(event: PointerEvent) { hand.press(cell_under(event)) }

pub fn move_to(event: PointerEvent) { hand.point_at(cell_under(event)) }

// A click on a guest follows them. Working on the wall brings the tools back, in place of the
// charts.
pub fn end() {
  stroke = hand.drag else return
  if guest_at(stroke.from) is some(guest) and guest_at(stroke.to) == guest {
    hand.cancel_drag()
    review.follow(guest)
  } else {
    hand.release()
    review.open(:plumb)
  }
}
