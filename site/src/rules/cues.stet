// The moments of a pour that make a sound.
import ./replay { Replay }

pub type Cue = siphon_starts | ladle_tips | soup_arrives(guest: Int) | slippers_flood | lid_goes_on

// What happened on this tick.
pub fn at(replay: Replay, tick: Int) -> List<Cue> {
  before = replay.at(tick - 1)
  after = replay.at(tick)
  var found = List<Cue>()
  for index, vessel in after.vessels {
    found.push(match (before.vessels[index], vessel) {
      (:cup(was), :cup(cup)) if cup.is_running and not was.is_running => :siphon_starts
      (:ladle(was), :ladle(ladle)) if ladle.is_tipped and not was.is_tipped => :ladle_tips
      (_, :bowl(bowl)) if bowl.arrival == tick => :soup_arrives(index)
      else => continue
    })
  }

  if tick > 0 and replay.on_slippers.any(amounts => amounts[tick - 1] == 0 and amounts[tick] > 0) {
    found.push(:slippers_flood)
  }

  if before.is_boiling and not after.is_boiling { found.push(:lid_goes_on) }
  found
}
