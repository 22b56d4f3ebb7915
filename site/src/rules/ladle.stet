// The counterweighted ladle, which takes one scoop from the front of each stream.
import ./timing { lull }

pub const heaviest_weight = 6

pub type Weight = Int where 1 <= it <= heaviest_weight

pub type Ladle {
  pub readonly weight: Weight,
  pub readonly level: Int = 0,
  pub readonly is_tipped: Bool = false,
  dry_ticks: Int = 0,
}
  claim 0 <= @level <= @weight
  claim @is_tipped or @level < @weight
  claim @dry_ticks >= 0

pub fn Ladle.new(weight: Weight) -> Ladle { Ladle { weight } }

// Offers the ladle a spoonful. Returns false if it's tipped. The soup then falls past, and holds
// the ladle down as it goes.
pub fn Ladle.receive(edit self) -> Bool {
  claim result == not old @is_tipped
  claim @level == old @level + (if result { 1 } else { 0 })
  claim @is_tipped == (old @is_tipped or @level == @weight)

  @dry_ticks = 0
  if @is_tipped { return false }
  @level += 1
  @is_tipped = @level == @weight
  true
}

// Lets one tick pass. Returns true if a spoonful leaves over the lip.
pub fn Ladle.tick(edit self) -> Bool {
  claim result == (old @is_tipped and old @level > 0)
  claim @level == old @level - (if result { 1 } else { 0 })

  if not @is_tipped { return false }
  @dry_ticks += 1
  if @level > 0 {
    @level -= 1
    return true
  }

  if @dry_ticks >= lull { @is_tipped = false }
  false
}

// The ticks until it swings back, if no more soup comes.
pub spec fn Ladle.wait(self) -> Int {
  if @is_tipped { max(lull - @dry_ticks, 1) } else { 0 }
}
