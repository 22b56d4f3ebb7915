// Where things are between ticks. A time here is in ticks, with a fraction.
import ../rules/grid { Cell }
import ../rules/plumbing { Plumbing }
import ../rules/replay { Replay }
import ../rules/timing { ticks_per_cell }
import ./layout { Point, inlet_depth, origin }

// A spoonful that has been caught or spilled is drawn for this long, as it drops out of sight.
const landing_ticks = 2

pub fn tick_at(time: F64) -> Int { time.floor().to_int_clamped() }

// Where to draw a spoonful, or none if it's part of a puddle or of what a vessel holds.
pub fn position(replay: Replay, index: Int, time: F64) -> Point? {
  pour = replay.at(tick_at(time))
  spoonful = try pour.spoonfuls.get(index)
  goal = inlet(replay.plumbing, spoonful.cell)
  if spoonful.whereabouts is :moving(from) {
    is_leaving = spoonful.source is some(vessel) and pour.vessel_cells[vessel] == from
    start = if is_leaving { outlet(replay.plumbing, from) } else { inlet(replay.plumbing, from) }
    return start.toward(goal, (time - F64(spoonful.since)) / F64(ticks_per_cell))
  }

  earlier = try replay.at(tick_at(time) - landing_ticks).spoonfuls.get(index)
  if not earlier.is_moving() or pour.now == replay.last_tick() { return none }
  share = (time - F64(earlier.since + ticks_per_cell)) / F64(landing_ticks)
  goal + Point(0, if spoonful.is_spilled() { 38 } else { 16 }) * share
}

pub fn inlet(plumbing: Plumbing, cell: Cell) -> Point {
  origin(cell) + Point(0, inlet_depth(plumbing, cell))
}

pub fn outlet(plumbing: Plumbing, cell: Cell) -> Point {
  origin(cell) + match plumbing.part_at(cell) {
    some(:ladle(_, side)) => Point(10.0 * F64(side.step), 42)
    else => Point(0, 50)
  }
}

// How far over a ladle has swung, from 0 to 1. It takes two ticks each way.
pub fn tilt(replay: Replay, vessel: Int, time: F64) -> F64 {
  tick = tick_at(time)
  if tick == replay.last_tick() { return 0 }
  share = time - F64(tick)
  before = (1.0 - share) * tipped(replay, vessel, tick - 1)
  (before + tipped(replay, vessel, tick) + share * tipped(replay, vessel, tick + 1)) / 2.0
}

fn tipped(replay: Replay, vessel: Int, tick: Int) -> F64 {
  if replay.at(tick).vessels[vessel] is :ladle(ladle) and ladle.is_tipped { 1 } else { 0 }
}
