// Where things are in the picture, whose units don't depend on the size of the canvas.
import ../rules/grid { Cell, columns, rows }

pub const cell_size = 50.0

// There's room above the first row for steam, and below the last for a floor.
pub const headroom = 30.0
pub const width = F64(columns) * cell_size
pub const height = headroom + F64(rows) * cell_size + 30.0

pub data Point { x: F64, y: F64 }
pub Point is vector

pub fn Point.new(x: F64, y: F64) -> Point { Point { x, y } }

pub fn Point.toward(self, goal: Point, share: F64) -> Point { self + (goal - self) * share }

pub fn top_of_row(row: Int) -> F64 { headroom + F64(row) * cell_size }

// The middle of a cell's top edge, from which its contents are drawn.
pub fn origin(cell: Cell) -> Point {
  Point((F64(cell.column) + 0.5) * cell_size, top_of_row(cell.row))
}
