// The notches on the time slider, and the steps between them, for the pour that's on the stairs.
import ../rules/castle { suppers }
import ../rules/last_pour { LastPour }
import ../rules/notches { Notch, Step }
import ../rules/replay { Replay }
import ../rules/wall { Wall }
import ./playback
import ./workshop

pub live shown_notches: List<Notch> = if playback.phase != :dry
    and playback.last_pour is some(last_pour) {
  notches.so_far(last_pour.replay, playback.tick)
} else {
  []
}

fn goal(step: Step) -> Int? {
  if playback.phase == :dry { return none }
  last_pour = try playback.last_pour
  notches.goal(last_pour.replay, playback.tick, step)
}

pub fn can_take(step: Step) -> Bool { goal(step) is not none }

pub fn take_step(step: Step) {
  // A step changes neither the plumbing nor who's followed, and saves no ★, ✓ or chance.
  claim workshop.wall == old workshop.wall and playback.followed == old playback.followed
  claim never uses Storage

  if goal(step) is some(tick) { playback.wind_to(tick) }
}

// A claim that reads vars is only proved if their types are shown to have values.
pub spec fn some_wall() -> Wall { Wall(suppers[0].solution) }

pub spec fn some_replay() -> Replay { Replay.dry(suppers[0].solution) }

pub spec fn some_last_pour() -> LastPour { LastPour(some_wall()) }
