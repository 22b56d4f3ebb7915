// Soup Down Nine Staircases: a puzzle about plumbing a cauldron's overflow into nine bowls.
import widgets/dialog
import widgets/toasts
import widgets/tooltips
import ./rules/logbook { Logbook }

// Keep the workshop first. It and progress import each other, and this lets progress start before
// the workshop reads the saved plumbing from it.
import ./state/workshop
import ./state/advice
import ./state/keys
import ./state/playback
import ./state/pouring
import ./state/progress
import ./views/controls { Controls, Ledger }
import ./views/gestures
import ./views/help { Help }
import ./views/landings { Landings }
import ./views/panel { Panel }
import ./views/sound { SoundSwitch }
import ./views/stage { Stage }

// No control can show a pour before the logbook has heard of it, so stopping one changes nothing.
claim before playback.start(shown, _) { progress.note_pour(shown.replay) called }
claim never uses playback.start except [pouring.pour_or_pause]
claim never uses Logbook.note_pour except [pouring.pour_or_pause]

// Nobody has the answer built, or loses their first chance to a hint, without agreeing to it.
claim before advice.call_plumber() { dialog.confirm returned true }
claim before progress.give_up_chance() { dialog.confirm returned true }
claim never uses Logbook.forfeit except [progress.give_up_chance]

// Nobody who asks for the plan keeps their first chance.
claim before advice.ask_for_chalk() {
  progress.give_up_chance called or progress.has_chance returned false
}

// Nobody's plumbing is put back as it was found without their agreeing to it.
claim before workshop.start_over() { dialog.confirm returned true }

view Page() {
  <div
    class="castle dark"
    on.mount={gestures.watch_for_double_presses()}
    on.keydown={keys.press(event)}
  >
    <header>
      <h1>"Soup Down " <em>"Nine"</em> " Staircases"</h1>
      <Landings/>
      <div class="extras"><Help/><SoundSwitch/></div>
    </header>
    <main><Stage/><Controls/><Ledger/></main>
    <Panel/>
    <dialog.ConfirmDialog/>
    <toasts.ToastList data-cover-list=""/>
    <tooltips.Tooltips/>
  </div>
}
