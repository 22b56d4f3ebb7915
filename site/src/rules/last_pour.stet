// A pour, together with the wall that it went down. The wall says which part was which, so the
// pour's charts can still find their parts once the plumbing has been changed.
import ./replay { Replay }
import ./wall { Wall }

pub type LastPour { pub readonly wall: Wall, pub readonly replay: Replay }
  claim @replay.plumbing == @wall.plumbing

pub fn LastPour.new(wall: Wall) -> LastPour { LastPour { wall, replay: Replay(wall.plumbing) } }
