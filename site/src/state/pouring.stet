// What the Pour button does.
import ../rules/last_pour { LastPour }
import ./playback
import ./progress
import ./workshop

pub fn pour_or_pause() {
  match playback.phase {
    :dry | :over => pour()
    :pouring => playback.pause()
    :paused => playback.resume()
  }
}

// A pour counts from its start, by how it would end.
fn pour() {
  (fresh, standings_before) = (LastPour(workshop.wall), progress.standings)
  progress.note_pour(fresh.replay)

  // Saving can bring in a change from another tab, which abandons the pour.
  if fresh.wall.plumbing != workshop.plumbing { return }
  playback.start(fresh, standings_before)
}
