// Where things are in the picture, whose units don't depend on the size of the canvas.
import ../rules/grid { Cell, Side, columns, rows }
import ../rules/plumbing { Plumbing }

pub const cell_size = 50.0

// There's room above the first row for steam, and below the last for a floor.
pub const headroom = 30.0
pub const width = F64(columns) * cell_size
pub const height = headroom + F64(rows) * cell_size + 30.0

pub data Point { x: F64, y: F64 }
pub Point is vector

pub fn Point.new(x: F64, y: F64) -> Point { Point { x, y } }

pub fn Point.toward(self, goal: Point, share: F64) -> Point { self + (goal - self) * share }

pub fn top_of_row(row: Int) -> F64 { headroom + F64(row) * cell_size }

// The middle of a cell's top edge, from which its contents are drawn.
pub fn origin(cell: Cell) -> Point {
  Point((F64(cell.column) + 0.5) * cell_size, top_of_row(cell.row))
}

// A tag hangs under a ladle's handle, or on a cup's downhill side, unless that's out of the
// picture. Gutters have none.
fn tag_side(plumbing: Plumbing, cell: Cell) -> Side? {
  part = try plumbing.part_at(cell)
  if part.setting() is none { return none }
  front = part.side() else plumbing.staircase.cauldron_side
  if cell.beside(front.opposite()).is_on_wall() { front.opposite() } else { front }
}

// Where two tags would meet, the one from the right goes above its part instead.
pub fn tag_center(plumbing: Plumbing, cell: Cell) -> Point {
  side = tag_side(plumbing, cell) else panic("only cups and ladles have tags")
  is_crowded = side == :left and tag_side(plumbing, cell.beside(:left)) == :right
  origin(cell) + if is_crowded { Point(-19, 9) } else { Point(29.0 * F64(side.step), 42) }
}

// A chalked number goes above its part, in the gap that's left by every tag that could hang there.
pub const number_size = Point { x: 20.0, y: 16.0 }

pub fn number_center(cell: Cell) -> Point { origin(cell) + Point(6, 8) }

// A tag juts into the next cell, but belongs to its own. A point that's outside the picture gives a
// cell that's off the wall.
pub fn cell_at(plumbing: Plumbing, point: Point) -> Cell {
  for cell, _ in plumbing.letters() {
    offset = point - tag_center(plumbing, cell)
    if offset.x.abs() <= 15.0 and offset.y.abs() <= 8.0 { return cell }
  }

  column = (point.x / cell_size).floor().to_int_clamped(-1, columns)
  row = ((point.y - headroom) / cell_size).floor().to_int_clamped(-1, rows)
  Cell(column, row)
}

// This also gives a guest their place card, and their hat unless it's behind a part.
pub fn cell_or_guest_at(plumbing: Plumbing, point: Point) -> Cell {
  cell = cell_at(plumbing, point)
  if plumbing.parts.has(cell) { return cell }
  for seat in plumbing.staircase.seats {
    offset = point - origin(seat.guest)
    is_on_hat = offset.x.abs() <= 19.0 and -16.0 <= offset.y <= 0.0
    if is_on_hat or seat.covers(Cell(cell.column, cell.row - 1)) { return seat.guest }
  }

  cell
}

// A run of gutters of any length slopes down by this much, to the depth at which all else is fed.
const gutter_fall = 8.0
const usual_depth = 10.0

// How far below a cell's top edge the soup enters it.
pub fn inlet_depth(plumbing: Plumbing, cell: Cell) -> F64 {
  slope = plumbing.slope_at(cell) else return usual_depth
  ahead = 1 + gutters_beside(plumbing, cell, slope)
  behind = gutters_beside(plumbing, cell, slope.opposite())
  usual_depth - gutter_fall * F64(ahead) / F64(ahead + behind)
}

fn gutters_beside(plumbing: Plumbing, cell: Cell, side: Side) -> Int {
  next = cell.beside(side)
  if plumbing.slope_at(next) != plumbing.slope_at(cell) { return 0 }
  1 + gutters_beside(plumbing, next, side)
}
