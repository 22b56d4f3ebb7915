// What may become of the soup and the vessels in one tick. The claims in pour.stet use these.
import ./spoonful { Spoonful }
import ./vessel { Vessel }

pub spec fn never_rose(before: [Spoonful], after: [Spoonful]) -> Bool {
  before.size <= after.size
    and every index in 0..before.size { after[index].cell.row >= before[index].cell.row }
}

pub spec fn stayed_put(before: [Spoonful], after: [Spoonful]) -> Bool {
  before.size <= after.size and every index in 0..before.size {
    if before[index].whereabouts is :spilled | :held(0..=8) { after[index] == before[index] }
  }
}

// A spoonful's `since` is the tick of the last thing that happened to it.
pub spec fn dated_changes(before: [Spoonful], after: [Spoonful], now: Int) -> Bool {
  before.size <= after.size
    and every index in 0..before.size { after[index] == before[index] or after[index].since == now }
}

// A spoonful's `source` is the last vessel that it left.
pub spec fn traced_sources(before: [Spoonful], after: [Spoonful]) -> Bool {
  before.size <= after.size and every index in 0..before.size {
    if before[index].whereabouts is :held(vessel) and after[index].whereabouts != :held(vessel) {
      after[index].source == vessel
    } else {
      after[index].source == before[index].source
    }
  }
}

// A siphon that has more than a spoonful to drain goes on. Any other runs just if the soup is at
// its bend, so one that has run dry isn't kept going by what lands in the same tick. A running
// siphon loses no more than a spoonful, and an idle one loses nothing.
pub spec fn obeyed_siphon(before: Vessel, after: Vessel) -> Bool {
  :cup(was) = before else return true
  :cup(cup) = after else return false
  cup.bend == was.bend
    and cup.is_running == ((was.is_running and was.level > 1) or cup.level >= cup.bend)
    and cup.level >= was.level - (if was.is_running { 1 } else { 0 })
}

// A bowl loses nothing, notes the tick of its first spoonful, and gains nothing once it's lifted.
pub spec fn kept_serving(before: Vessel, after: Vessel, now: Int) -> Bool {
  :bowl(was) = before else return true
  :bowl(bowl) = after else return false
  is_first = was.level == 0 and bowl.level > 0
  bowl.level >= was.level
    and (if is_first {
      bowl.arrival is some(tick) and tick == now
    } else {
      bowl.arrival == was.arrival
    })
    and (if was.is_lifted { bowl.is_lifted and bowl.level == was.level })
}

pub spec fn drained_one(before: Vessel, after: Vessel) -> Bool {
  :cup(was) = before else return true
  after.level() == was.level - (if was.is_running { 1 } else { 0 })
}

// The rest are about half a tick: first the vessels let soup out, and then moving soup arrives.
pub spec fn ticked(before: Vessel, after: Vessel) -> Bool {
  if before.is_still() { return identical(after, before) }
  match (before, after) {
    (:cup(was), :cup(cup)) => cup.bend == was.bend and cup.is_running == (cup.level > 0)
    (:bowl(was), :bowl(bowl)) => bowl.level == was.level and bowl.arrival == was.arrival
    (:ladle(_), :ladle(_)) => true
    else => false
  }
}

pub spec fn stayed_or_left(before: Spoonful, after: Spoonful, vessels: [Vessel], now: Int) -> Bool {
  if identical(after, before) { return true }
  :held(index) = before.whereabouts else return false
  vessel = vessels.get(index) else return false
  vessel is not :bowl(_)
    and not vessel.is_still()
    and after.whereabouts is not :held(_)
    and after.source == index
    and after.since == now
    and after.cell.row >= before.cell.row
}

pub spec fn topped_up(before: Vessel, after: Vessel, now: Int) -> Bool {
  :cup(was) = before else return kept_serving(before, after, now)
  :cup(cup) = after else return false
  cup.bend == was.bend
    and cup.level >= was.level
    and cup.is_running == (was.is_running or cup.level >= cup.bend)
}

pub spec fn stayed_or_arrived(before: Spoonful, after: Spoonful, now: Int) -> Bool {
  if identical(after, before) { return true }
  before.is_moving()
    and before.since < now
    and after.source == before.source
    and after.since == now
    and after.cell.row >= before.cell.row
}
