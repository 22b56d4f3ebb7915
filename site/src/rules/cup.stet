// The siphon cup. All amounts are in whole spoonfuls.

pub const highest_bend = 18
pub const brim = 20

pub type Bend = Int where 1 <= it <= highest_bend

// The siphon's inlet is at the very bottom, so only an empty cup leaves it uncovered.
pub type Cup {
  pub readonly bend: Bend,
  pub readonly level: Int = 0,
  pub readonly is_running: Bool = false,
}
  claim 0 <= @level <= brim
  // Soup never stands at the bend of an idle siphon, and a dry siphon never runs.
  claim if @is_running { @level > 0 } else { @level < @bend }

pub fn Cup.new(bend: Bend) -> Cup { Cup { bend } }

// Offers the cup a spoonful. Returns false if it's brim full, and the soup runs down its outside.
pub fn Cup.receive(edit self) -> Bool {
  claim result == (old @level < brim)
  claim @level == old @level + (if result { 1 } else { 0 })
  claim @is_running == (old @is_running or @level == @bend)
  claim @bend == old @bend

  if @level == brim { return false }
  @level += 1
  if @level >= @bend { @is_running = true }
  true
}

// Lets one tick pass. Returns true if a spoonful leaves through the siphon.
pub fn Cup.tick(edit self) -> Bool {
  claim result == old @is_running
  claim @level == old @level - (if result { 1 } else { 0 })
  claim @is_running == (old @is_running and @level > 0)
  claim @bend == old @bend

  if not @is_running { return false }
  @level -= 1
  if @level == 0 { @is_running = false }
  true
}
