// The panel beside the picture.
import widgets/tabs
import ../state/playback
import ../state/review { Sheet }
import ../state/workshop
import ./charts { BowlCharts, PartCharts }
import ./inspector { Inspector }
import ./toolbox { Toolbox }

pub view Panel() {
  <aside>
    <h2>"The {workshop.supper.name} Stairs"</h2>
    <p class="order">
      <b>"{workshop.plumbing.staircase.serving} spoonfuls each"</b>
      ", in order, and keep slippers dry."
    </p>
    <div role="status">
      if playback.phase == :over { <Outcome/> }
    </div>
    <tabs.Tabs
      id="sheets"
      aria-label="Panel"
      items={Sheet.all}
      selected={review.sheet}
      on.select={review.open(value)}
    >
      view label(sheet) { {sheet.title} }
    </tabs.Tabs>
    <tabs.Panel id="sheets" class="sheet">
      match review.sheet {
        :plumb => {
          <p>{workshop.supper.story}</p>
          <Toolbox/>
          <Inspector/>
        }
        :parts => <PartCharts/>
        :bowls => <BowlCharts/>
      }
    </tabs.Panel>
  </aside>
}

view Outcome() {
  if playback.is_served {
    <div class="outcome served">
      <strong>"Supper is served!"</strong>
      <p>"Nine equal servings, in order, and not a damp slipper."</p>
    </div>
  } else {
    <div class="outcome">
      <strong>"{review.happy_guests} of 9 guests happy"</strong>
      <p>{review.complaint else ""}</p>
    </div>
  }
}
