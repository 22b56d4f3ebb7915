// Which supper is being plumbed.
import ../rules/castle { SupperIndex, suppers }
import ./playback

pub var supper_index: SupperIndex = 0
pub live supper = suppers[@supper_index]
pub live plumbing = @supper.as_found()

pub fn pour_or_pause() {
  match playback.phase {
    :dry | :over => playback.start(@plumbing)
    :pouring => playback.pause()
    :paused => playback.resume()
  }
}
