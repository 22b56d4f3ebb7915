// The supper that's being plumbed, and every change to its plumbing.
import storage
import extra/undo
import widgets/toasts
import ../rules/castle { SupperIndex, suppers }
import ../rules/logbook { Logbook }
import ../rules/plumbing { Plumbing }
import ./playback

live logbook = storage.slot("logbook", Logbook(), on.outside_change: follow_other_tab())
pub live standings = suppers.map(supper => @logbook.value.standing(supper))

pub var supper_index: SupperIndex = @logbook.value.last_opened
pub live supper = suppers[@supper_index]
pub live standing = @standings[@supper_index]

pub var plumbing = @logbook.value.plumbing(@supper)
pub var history = undo.History<Plumbing>.new()

// Whether the latest step in the history is a slide that's still going on. A browser doesn't always
// report the end of one, so any other change ends it too.
var is_sliding = false

// Once the soup is on its way, it's too late to change anything.
pub live is_locked = playback.phase == :pouring or playback.phase == :paused

// Any soup on the stairs was poured through the plumbing that's there now.
tested claim playback.phase == :dry or playback.replay?.plumbing == @plumbing

pub fn open(index: SupperIndex) {
  @supper_index = index
  @logbook.change(it => it.open(index))
  load()
}

fn load() {
  @plumbing = @logbook.value.plumbing(@supper)
  @history.clear()
  end_slide()
  playback.forget()
}

fn follow_other_tab() {
  if @logbook.value.plumbing(@supper) != @plumbing { load() }
}

fn save() {
  (index, latest) = (@supper_index, @plumbing)
  @logbook.change(it => it.keep(suppers[index], latest))
}

// Returns false, and says why, if the plumbing is locked. A finished pour is mopped up.
fn prepare_for_change() -> Bool {
  if @is_locked {
    toasts.show("The soup's on its way! Mop up before you change the plumbing.")
    return false
  }

  playback.mop_up()
  true
}

// The changes in one slide are a single step to undo.
pub fn change_to(take changed: Plumbing, is_slide: Bool = false) {
  if changed == @plumbing or not prepare_for_change() { return }
  if not (is_slide and @is_sliding) { @history.record(@plumbing) }
  @is_sliding = is_slide
  @plumbing = changed
  save()
}

pub fn end_slide() { @is_sliding = false }

pub fn undo_change() {
  if @history.can_undo() and prepare_for_change() {
    end_slide()
    @history.undo(edit @plumbing)
    save()
  }
}

pub fn redo_change() {
  if @history.can_redo() and prepare_for_change() {
    @history.redo(edit @plumbing)
    save()
  }
}

pub fn start_over() { change_to(@supper.as_found()) }

// Being given the answer uses up the first chance, as a bad pour does.
pub fn call_plumber() {
  change_to(@supper.solution)
  index = @supper_index
  @logbook.change(it => it.forfeit(suppers[index]))
}

pub fn pour_or_pause() {
  match playback.phase {
    :dry | :over => pour()
    :pouring => playback.pause()
    :paused => playback.resume()
  }
}

// A doomed pour counts at once, so mopping it up early doesn't win back the first chance.
fn pour() {
  playback.start(@plumbing)
  if not playback.ends_well { note_pour() }
}

// A good one isn't given away until it has been seen to the end.
task award {
  run while playback.is_served

  note_pour()
}

fn note_pour() {
  replay = playback.replay else panic("nothing has been poured")
  index = @supper_index
  @logbook.change(it => it.note_pour(suppers[index], replay))
}
