// The logbook that's kept in the browser: each staircase's plumbing, and the stars.
import storage
import widgets/toasts
import ../rules/castle { Supper, SupperIndex, suppers }
import ../rules/logbook { Logbook }
import ../rules/plumbing { Plumbing }
import ../rules/replay { Replay }
import ./playback
import ./workshop

// Saving can turn up another tab's change too, so the workshop has to hear of one at once.
live logbook = storage.slot("logbook", Logbook(), on.outside_change: workshop.follow_other_tab())

// Only a page that's opening loses anything. One that's open keeps its logbook, and saves it again.
task report_lost_logbook {
  if not @logbook.is_unreadable { return }
  notice = "Your saved game couldn't be read, so you're starting afresh."
  toasts.show(notice, kind: :warning, duration: 0s)
}

pub live last_opened = @logbook.value.last_opened

pub fn note_opened(index: SupperIndex) { @logbook.change(it => it.open(index)) }

pub fn saved_plumbing(supper: Supper) -> Plumbing { @logbook.value.plumbing(supper) }

pub fn save_plumbing(supper: Supper, plumbing: Plumbing) {
  @logbook.change(it => it.keep(supper, plumbing))
}

pub live standings = suppers.map(supper => @logbook.value.standing(supper))
pub live shown_standings = playback.standings_in_suspense else @standings

// These three are about the staircase that's open.
pub fn has_chance() -> Bool { @standings[workshop.supper_index] == :untried }

// Being given the plan or the answer uses up the first chance, as a bad pour does.
pub fn give_up_chance() {
  index = workshop.supper_index
  @logbook.change(it => it.forfeit(suppers[index]))
}

pub fn note_pour(replay: Replay) {
  index = workshop.supper_index
  @logbook.change(it => it.note_pour(suppers[index], replay))
}
