// The supper that's being plumbed, and every change to its plumbing.
import storage
import extra/undo
import widgets/toasts
import ../rules/castle { SupperIndex, suppers }
import ../rules/last_pour { LastPour }
import ../rules/logbook { Logbook }
import ../rules/plumbing { Plumbing }
import ../rules/replay { Replay }
import ../rules/wall { Handling, Wall }
import ./playback

live logbook = storage.slot("logbook", Logbook(), on.outside_change: follow_other_tab())
live standings = suppers.map(supper => @logbook.value.standing(supper))
pub live shown_standings = playback.standings_in_suspense else @standings

pub var supper_index: SupperIndex = @logbook.value.last_opened
pub live supper = suppers[@supper_index]

pub var wall = Wall(@logbook.value.plumbing(@supper))
pub live plumbing = @wall.plumbing
pub var history = undo.History<Wall>.new()

// Undo doesn't take this back, so a new part is never taken for one whose hanging was undone.
var changes_made = 0

// Whether the latest step in the history is a slide that's still going on. A browser doesn't always
// report the end of one, so any other change ends it too.
var is_sliding = false

// Once the soup is on its way, it's too late to change anything.
pub live is_locked = playback.phase == :pouring or playback.phase == :paused

// Any soup on the stairs was poured through the plumbing that's there now.
tested claim playback.phase == :dry or playback.replay?.plumbing == @plumbing

pub fn has_chance() -> Bool { @standings[@supper_index] == :untried }

pub fn open(index: SupperIndex) {
  @supper_index = index
  @logbook.change(it => it.open(index))
  load()
}

fn load() {
  @wall = Wall(@logbook.value.plumbing(@supper))
  @history.clear()
  end_slide()
  playback.forget()
}

fn follow_other_tab() {
  if @logbook.value.plumbing(@supper) != @plumbing { load() }
}

// Only a page that's opening loses anything. One that's open keeps its logbook, and saves it again.
task report_lost_logbook {
  if not @logbook.is_unreadable { return }
  notice = "Your saved game couldn't be read, so you're starting afresh."
  toasts.show(notice, kind: :warning, duration: 0s)
}

fn save() {
  (index, latest) = (@supper_index, @plumbing)
  @logbook.change(it => it.keep(suppers[index], latest))
}

// Returns false, and says why, if the plumbing is locked. A finished pour is mopped up.
fn prepare_for_change() -> Bool {
  if @is_locked {
    toasts.show("The soup's on its way! Mop up before you change the plumbing.")
    return false
  }

  playback.mop_up()
  true
}

// The changes in one slide are a single step to undo.
pub fn change_to(changed: Plumbing, handling: Handling, is_slide: Bool = false) {
  if changed == @plumbing or not prepare_for_change() { return }
  if not (is_slide and @is_sliding) { @history.record(@wall) }
  @is_sliding = is_slide
  @changes_made += 1
  @wall = @wall.after(@changes_made, changed, handling)
  save()
}

pub fn end_slide() { @is_sliding = false }

pub fn undo_change() {
  if @history.can_undo() and prepare_for_change() {
    end_slide()
    @history.undo(edit @wall)
    save()
  }
}

pub fn redo_change() {
  if @history.can_redo() and prepare_for_change() {
    @history.redo(edit @wall)
    save()
  }
}

pub fn start_over() {
  // It never changes a star, a tick or a chance.
  claim never uses Logbook.note_pour
  claim never uses Logbook.forfeit

  change_to(@supper.as_found(), :rebuild)
}

pub fn call_plumber() {
  change_to(@supper.solution, :rebuild)
  give_up_chance()
}

// Being given the plan or the answer uses up the first chance, as a bad pour does.
pub fn give_up_chance() {
  index = @supper_index
  @logbook.change(it => it.forfeit(suppers[index]))
}

pub fn pour_or_pause() {
  match playback.phase {
    :dry | :over => pour()
    :pouring => playback.pause()
    :paused => playback.resume()
  }
}

// A pour counts from its start, by how it would end.
fn pour() {
  (fresh, standings_before) = (LastPour(@wall), @standings)
  note_pour(fresh.replay)

  // Saving can bring in a change from another tab, which abandons the pour.
  if fresh.wall.plumbing != @plumbing { return }
  playback.start(fresh, standings_before)
}

fn note_pour(replay: Replay) {
  index = @supper_index
  @logbook.change(it => it.note_pour(suppers[index], replay))
}
