// Soup Down Nine Staircases: a puzzle about plumbing a cauldron's overflow into nine bowls.
import widgets/dialog
import widgets/toasts
import widgets/tooltips
import ./state/keys
import ./views/controls { Controls, Ledger }
import ./views/help { Help }
import ./views/landings { Landings }
import ./views/panel { Panel }
import ./views/sound { SoundSwitch }
import ./views/stage { Stage }

view Page() {
  <div class="castle dark" on.keydown={keys.press(event)}>
    <header>
      <h1>"Soup Down " <em>"Nine"</em> " Staircases"</h1>
      <Landings/>
      <div class="extras"><Help/><SoundSwitch/></div>
    </header>
    <main><Stage/><Controls/><Ledger/></main>
    <Panel/>
    <dialog.ConfirmDialog/>
    <toasts.ToastList/>
    <tooltips.Tooltips/>
  </div>
}
