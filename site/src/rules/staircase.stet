// A staircase as the masons left it, with its cauldron, its guests and its box of parts.
import ./grid { Cell, Side, columns, rows }
import ./parts { Kind }

pub const guest_count = 9

pub data Seat { bowl: Cell, guest: Cell }

// Soup that reaches the floor in either of a seat's cells floods the guest's slippers.
pub fn Seat.covers(self, cell: Cell) -> Bool { cell == @bowl or cell == @guest }

// Plain gutters aren't counted.
pub data Stock { cups: Size, ladles: Size, leaky: Size = 0 }

pub fn Stock.limit(self, kind: Kind) -> Int? {
  match kind {
    :cup => @cups
    :ladle => @ladles
    :leaky => @leaky
    :gutter => none
  }
}

pub data Staircase {
  // The overflow starts in this cell. The cauldron fills the two-by-two block beside it.
  spout: Cell,
  cauldron_side: Side,
  // For each column, the first row that's stone.
  floors: List<Int>,
  // The seats, in the order that they must be served.
  seats: List<Seat>,
  serving: Int,
  stock: Stock,
} where seats.size == guest_count and floors.size == columns and floors.all(floor => floor <= rows)

pub fn Staircase.is_solid(self, cell: Cell) -> Bool {
  floor = @floors.get(cell.column) else return true
  from_spout = (cell.column - @spout.column) * @cauldron_side.step
  cell.row >= floor or (1 <= from_spout <= 2 and cell.row <= @spout.row + 1)
}

// The guest who is in this cell, or whose bowl is.
pub fn Staircase.guest_at(self, cell: Cell) -> Int? { @seats.find_where(seat => seat.covers(cell)) }

pub fn Staircase.has_room_at(self, cell: Cell) -> Bool {
  cell.row > @spout.row and not @is_solid(cell) and not @seats.any(seat => seat.covers(cell))
}
