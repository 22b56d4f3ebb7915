// The servings of the pour that's on the stairs, as the time slider has them.
import ../rules/notches { Notch }
import ./playback

// Until a pour has reached its end, the notches' colors mustn't give that away.
live judged_at = if playback.is_in_suspense { playback.tick } else { playback.last_tick }

pub live shown: List<Notch> = if playback.phase != :dry and playback.replay is some(replay) {
  notches.along(replay, @judged_at)
} else {
  []
}
