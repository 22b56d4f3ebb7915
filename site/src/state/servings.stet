// The servings of the pour that's on the stairs, as the time slider has them.
import ../rules/notches { Notch, Step }
import ./playback

// Until a pour has reached its end, the notches' colors mustn't give that away.
live judged_at = if playback.is_in_suspense { playback.tick } else { playback.last_tick }

pub live shown: List<Notch> = if playback.phase != :dry and playback.replay is some(replay) {
  notches.along(replay, @judged_at)
} else {
  []
}

fn goal(step: Step) -> Int? {
  if playback.phase == :dry { return none }
  notches.goal(try playback.replay, playback.tick, step)
}

pub fn can_take(step: Step) -> Bool { goal(step) is not none }

pub fn take_step(step: Step) {
  if goal(step) is some(tick) { playback.wind_to(tick) }
}
