// Every way that soup could go from the spout, for the player to check before pouring.
import ./grid { Cell }
import ./plumbing { Plumbing }
import ./spoonful { fall_from, gutter_outlet, ladle_outlet }

// Each hop is from one cell to the next.
pub fn hops(plumbing: Plumbing) -> List<(Cell, Cell)> {
  var found = List<(Cell, Cell)>(), visited = Set<Cell>()
  var waiting: List<Cell> = [plumbing.staircase.spout]
  while waiting.pop() is some(cell) {
    if not visited.add(cell) { continue }
    for next in ways_out(plumbing, cell) {
      found.push((cell, next))
      waiting.push(next)
    }
  }

  found
}

// The hops of every route from the spout to a guest's bowl.
pub fn to_bowl(plumbing: Plumbing, guest: Int) -> List<(Cell, Cell)> {
  all = hops(plumbing)
  var waiting: List<Cell> = [plumbing.staircase.seats[guest].bowl]
  var upstream = Set.of(waiting)
  while waiting.pop() is some(cell) {
    for (from, to) in all {
      if to == cell and upstream.add(from) { waiting.push(from) }
    }
  }

  all.filter(hop => upstream.has(hop.1))
}

// Only a sound gutter with somewhere to go keeps all of its soup from falling.
fn ways_out(plumbing: Plumbing, cell: Cell) -> List<Cell> {
  var ways = List<Cell>()
  if ladle_outlet(plumbing, cell) is some(next) { ways.push(next) }
  if gutter_outlet(plumbing, cell) is some(next) {
    ways.push(next)
    if plumbing.part_at(cell) is some(:gutter(_)) { return ways }
  }

  if fall_from(plumbing, cell) is some(next) { ways.push(next) }
  ways
}
