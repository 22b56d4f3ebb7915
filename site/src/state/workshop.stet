// The supper that's being plumbed, and every change to its plumbing.
import extra/undo
import widgets/toasts
import ../rules/castle { SupperIndex, suppers }
import ../rules/logbook { Logbook }
import ../rules/plumbing { Plumbing }
import ../rules/wall { Handling, Wall }
import ./playback
import ./progress

pub var supper_index: SupperIndex = progress.last_opened
pub live supper = suppers[@supper_index]

pub var wall = Wall(progress.saved_plumbing(@supper))
pub live plumbing = @wall.plumbing
pub var history = undo.History<Wall>.new()

// Undo doesn't take this back, so a new part is never taken for one whose hanging was undone.
var changes_made = 0

// Whether the latest step in the history is a slide that's still going on. A browser doesn't always
// report the end of one, so any other change ends it too.
var is_sliding = false

// Once the soup is on its way, it's too late to change anything.
pub live is_locked = playback.phase == :pouring or playback.phase == :paused

// Any soup on the stairs was poured through the plumbing that's there now.
tested claim playback.phase == :dry or playback.last_pour?.replay.plumbing == @plumbing

pub fn open(index: SupperIndex) {
  @supper_index = index
  progress.note_opened(index)
  load()
}

fn load() {
  @wall = Wall(progress.saved_plumbing(@supper))
  @history.clear()
  end_slide()
  playback.forget()
}

// This is called whenever another tab has changed the logbook.
pub fn follow_other_tab() {
  if progress.saved_plumbing(@supper) != @plumbing { load() }
}

fn save() { progress.save_plumbing(@supper, @plumbing) }

// Returns false, and says why, if the plumbing is locked. A finished pour is mopped up.
fn prepare_for_change() -> Bool {
  if @is_locked {
    toasts.show("The soup's on its way! Mop up before you change the plumbing.")
    return false
  }

  playback.mop_up()
  true
}

// The changes in one slide are a single step to undo.
pub fn change_to(changed: Plumbing, handling: Handling, is_slide: Bool = false) {
  if changed == @plumbing or not prepare_for_change() { return }
  if not (is_slide and @is_sliding) { @history.record(@wall) }
  @is_sliding = is_slide
  @changes_made += 1
  @wall = @wall.after(@changes_made, changed, handling)
  save()
}

pub fn end_slide() { @is_sliding = false }

pub fn undo_change() {
  if @history.can_undo() and prepare_for_change() {
    end_slide()
    @history.undo(edit @wall)
    save()
  }
}

pub fn redo_change() {
  if @history.can_redo() and prepare_for_change() {
    @history.redo(edit @wall)
    save()
  }
}

pub fn start_over() {
  // It never changes a ★, a ✓ or a chance.
  claim never uses Logbook.note_pour
  claim never uses Logbook.forfeit

  change_to(@supper.as_found(), :rebuild)
}
