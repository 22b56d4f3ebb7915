// The supper that's being plumbed, and every change to its plumbing.
import extra/undo
import widgets/toasts
import ../rules/castle { SupperIndex, suppers }
import ../rules/plumbing { Plumbing }
import ./playback

pub var supper_index: SupperIndex = 0
pub live supper = suppers[@supper_index]

pub var plumbing = suppers[0].as_found()
pub var history = undo.History<Plumbing>.new()

// Once the soup is on its way, it's too late to change anything.
pub live is_locked = playback.phase == :pouring or playback.phase == :paused

// Returns false, and says why, if the plumbing is locked. A finished pour is mopped up.
fn prepare_for_change() -> Bool {
  if @is_locked {
    toasts.show("The soup's on its way! Mop up before you change the plumbing.")
    return false
  }

  playback.mop_up()
  true
}

// With `is_continued`, the change joins the previous one as a single step to undo.
pub fn change_to(take changed: Plumbing, is_continued: Bool = false) {
  if changed == @plumbing or not prepare_for_change() { return }
  if not is_continued or @history.can_redo() { @history.record(@plumbing) }
  @plumbing = changed
}

pub fn undo_change() {
  if @history.can_undo() and prepare_for_change() { @history.undo(edit @plumbing) }
}

pub fn redo_change() {
  if @history.can_redo() and prepare_for_change() { @history.redo(edit @plumbing) }
}

pub fn start_over() { change_to(@supper.as_found()) }

pub fn pour_or_pause() {
  match playback.phase {
    :dry | :over => playback.start(@plumbing)
    :pouring => playback.pause()
    :paused => playback.resume()
  }
}
