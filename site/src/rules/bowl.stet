// A guest's bowl. A serving is one unbroken pour, since the guest lifts the bowl at the first lull.
import ./timing { lull }

pub const brim = 10

pub type Bowl {
  pub readonly level: Int = 0,
  // The tick at which the first spoonful came.
  pub readonly arrival: Int? = none,
  pub readonly is_lifted: Bool = false,
  dry_ticks: Int = 0,
}
  claim 0 <= @level <= brim
  claim (@arrival is none) == (@level == 0)
  claim @dry_ticks >= 0

pub fn Bowl.new() -> Bowl { Bowl {} }

// Offers the bowl a spoonful. Returns false if it's full or has been lifted.
pub fn Bowl.receive(edit self, now: Int) -> Bool {
  claim result == (not old @is_lifted and old @level < brim)
  claim @level == old @level + (if result { 1 } else { 0 })
  claim @arrival == (if result and old @level == 0 { some(now) } else { old @arrival })

  if @is_lifted or @level == brim { return false }
  if @arrival is none { @arrival = now }
  @level += 1
  @dry_ticks = 0
  true
}

pub fn Bowl.tick(edit self) {
  claim @level == old @level and @arrival == old @arrival

  if @level == 0 or @is_lifted { return }
  @dry_ticks += 1
  @is_lifted = @dry_ticks >= lull
}

// The ticks until it's lifted, if it has soup and no more comes.
pub spec fn Bowl.wait(self) -> Int {
  if @level == 0 or @is_lifted { 0 } else { max(lull - @dry_ticks, 1) }
}
