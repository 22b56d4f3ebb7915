// A whole pour, worked out in advance so that it can be played, paused and wound back.
import ./plumbing { Plumbing }
import ./pour { Pour }
import ./verdict

pub type Replay { pub readonly plumbing: Plumbing, pub readonly moments: List<Pour> }

pub fn Replay.new(plumbing: Plumbing) -> Replay {
  Replay { plumbing, moments: pour.record(plumbing) }
}

// The stairs before any soup has come.
pub fn Replay.dry(plumbing: Plumbing) -> Replay { Replay { plumbing, moments: [Pour(plumbing)] } }

pub fn Replay.last_tick(self) -> Int { @moments.size - 1 }

// Nothing changes before the first tick or after the last.
pub fn Replay.at(self, tick: Int) -> read Pour { @moments[tick.clamp(0, @last_tick())] }

pub fn Replay.is_served(self) -> Bool { verdict.is_served(@at(@last_tick()), @plumbing.staircase) }
