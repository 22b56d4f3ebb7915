// The parts that have been fitted to a staircase.
import ./grid { Cell, Side }
import ./guests
import ./parts { Kind, Part }
import ./staircase { Staircase }

pub type Refusal = no_room | taken | out_of_stock(Kind)

pub type Plumbing { pub readonly staircase: Staircase, pub readonly parts: Map<Cell, Part> }
  claim every cell, _ in @parts { @staircase.has_room_at(cell) }
  claim @parts.values().count(part => part.kind() == :cup) <= @staircase.stock.cups
  claim @parts.values().count(part => part.kind() == :ladle) <= @staircase.stock.ladles
  claim @parts.values().count(part => part.kind() == :leaky) <= @staircase.stock.leaky

pub fn Plumbing.new(take staircase: Staircase) -> Plumbing { Plumbing { staircase, parts: Map() } }

pub fn Plumbing.part_at(self, cell: Cell) -> Part? { @parts.get(cell) }

pub fn Plumbing.slope_at(self, cell: Cell) -> Side? { (try @parts.get(cell)).slope() }

// How many are still in the box, or none if there's no end of them.
pub fn Plumbing.spare(self, kind: Kind) -> Int? {
  limit = try @staircase.stock.limit(kind)
  limit - @parts.values().count(part => part.kind() == kind)
}

pub fn Plumbing.is_free(self, cell: Cell) -> Bool {
  @staircase.has_room_at(cell) and not @parts.has(cell)
}

pub fn Plumbing.fit(edit self, cell: Cell, part: Part) {
  claim succeeds == (old @is_free(cell) and old @spare(part.kind()) != 0)
  claim if fails { identical(self, old self) } else { @parts.get(cell) == part }
  claim every other, kept in old @parts { @parts.get(other) == kept }

  if not @staircase.has_room_at(cell) { fail Refusal.no_room }
  if @parts.has(cell) { fail Refusal.taken }
  if @spare(part.kind()) == 0 { fail Refusal.out_of_stock(part.kind()) }
  @parts[cell] = part
}

pub fn Plumbing.remove(edit self, cell: Cell) { _ = @parts.swap_remove(cell) }

// The fitted parts in reading order, from the top left.
pub fn Plumbing.in_order(self) -> List<(Cell, Part)> {
  @parts.map((cell, part) => (cell, part)).sorted_by(((cell, _)) => (cell.row, cell.column))
}

// Cups are lettered from A in reading order, and the ladles go on from there.
pub fn Plumbing.letters(self) -> Map<Cell, Text> {
  var letters = Map<Cell, Text>()
  for kind in [Kind.cup, Kind.ladle] {
    for (cell, part) in @in_order() {
      if part.kind() == kind { letters[cell] = "{Char('A' + u8(letters.size))}" }
    }
  }

  letters
}

// What the cup or the ladle in this cell is called, such as "Cup B".
pub fn Plumbing.name_at(self, cell: Cell) -> Text? {
  letters = @letters()
  letter = try letters.get(cell)
  if @part_at(cell) is some(:cup(_)) { "Cup {letter}" } else { "Ladle {letter}" }
}

// What's in a cell, for someone who can't see the picture.
pub fn Plumbing.describe(self, cell: Cell) -> Text {
  if @part_at(cell) is some(part) { return @name_at(cell) else part.kind().title }
  for guest, seat in @staircase.seats {
    if cell == seat.bowl { return "bowl {guest + 1}" }
    if cell == seat.guest { return "the {guests.title(guest)}" }
  }

  if @is_free(cell) { "open wall" } else { "no room" }
}
