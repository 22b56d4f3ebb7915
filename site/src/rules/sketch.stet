// Reads a staircase and its plumbing from a sketch, which has a word for each cell.
//
//     .    bare wall           U6      a cup with its bend at 6
//     #    stone               <4 4>   a ladle of 4 that tips left or right
//     @    the cauldron        <  >    a gutter
//     ~    its overflow        <: :>   a leaky gutter
//     b3   the third bowl      g       the guest for the bowl beside it, on the same landing
//
// A row may stop early. Stone goes all the way down, so only its top has to be drawn. Sketches are
// written in the source, so a mistake in one is a panic.
import ./cup { Bend }
import ./grid { Cell, Side, columns, rows }
import ./ladle { Weight }
import ./parts { Part }
import ./plumbing { Plumbing }
import ./staircase { Seat, Staircase, Stock, guest_count }

pub fn read(sketch: Str, serving: Int, stock: Stock) -> Plumbing {
  words = words_by_cell(sketch)
  var plumbing = Plumbing(read_staircase(words, serving, stock))
  for cell, word in words {
    part = read_part(word) else continue
    plumbing.fit(cell, part) catch _ { panic("a sketched part doesn't fit") }
  }

  plumbing
}

fn words_by_cell(sketch: Str) -> Map<Cell, Text> {
  var words = Map<Cell, Text>()
  for row, line in sketch.lines() {
    for column, word in line.words().list() { words[Cell(column, row)] = word }
  }

  words
}

fn read_staircase(words: Map<Cell, Text>, serving: Int, stock: Stock) -> Staircase {
  var floors = List.filled(columns, rows)
  for cell, word in words {
    if word == "#" { floors[cell.column] = min(floors[cell.column], cell.row) }
  }

  spout = find(words, "~")
  cauldron_side: Side = if words.get(spout.beside(:left)) == "@" { :left } else { :right }
  Staircase { spout, cauldron_side, floors, seats: read_seats(words), serving, stock }
}

// Bowls and guests are paired off from left to right.
fn read_seats(words: Map<Cell, Text>) -> List<Seat> {
  bowls = List.filled_by(guest_count, index => find(words, "b{index + 1}"))
  guests = words.keys().filter(cell => words.get(cell) == "g").sorted_by(cell => cell.column)
  bowls.map(bowl => Seat { bowl, guest: guests[bowls.count(other => other.column < bowl.column)] })
}

fn find(words: Map<Cell, Text>, word: Str) -> Cell {
  words.keys().first_where(cell => words.get(cell) == word) else panic("a sketch is incomplete")
}

fn read_part(word: Str) -> Part? {
  match word {
    "<" => :gutter(:left)
    ">" => :gutter(:right)
    "<:" => :leaky(:left)
    ":>" => :leaky(:right)
    else => read_vessel(word)
  }
}

fn read_vessel(word: Str) -> Part? {
  if word.strip_prefix("U") is some(bend) { return :cup(Bend(number(bend))) }
  if word.strip_prefix("<") is some(weight) { return :ladle(Weight(number(weight)), :left) }
  :ladle(Weight(number(try word.strip_suffix(">"))), :right)
}

fn number(digits: Str) -> Int { digits.to_int() else panic("a sketched part has no number") }
