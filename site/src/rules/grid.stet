// The wall is a grid of cells. Row 0 is at the top, so a greater row is lower down.
import json { Json }

pub const columns = 21
pub const rows = 14

pub table Side | step: Int {
  left         | -1
  right        | 1
}

pub Side is Json

pub fn Side.opposite(self) -> Side {
  if self == :left { :right } else { :left }
}

pub data Cell { column: Int, row: Int }
pub Cell is Json

pub fn Cell.new(column: Int, row: Int) -> Cell { Cell { column, row } }

pub fn Cell.below(self) -> Cell { Cell(@column, @row + 1) }

pub fn Cell.beside(self, side: Side) -> Cell { Cell(@column + side.step, @row) }

pub fn Cell.is_on_wall(self) -> Bool { 0 <= @column < columns and 0 <= @row < rows }
