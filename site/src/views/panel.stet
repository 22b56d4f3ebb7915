// The panel beside the picture.
import ../state/workshop
import ./inspector { Inspector }
import ./toolbox { Toolbox }

pub view Panel() {
  <aside>
    <h2>"The {workshop.supper.name} Stairs"</h2>
    <p class="order">
      <b>"{workshop.plumbing.staircase.serving} spoonfuls each"</b>
      ", from 1 to 9, and dry slippers."
    </p>
    <div class="sheet">
      <p>{workshop.supper.story}</p>
      <Toolbox/>
      <Inspector/>
    </div>
  </aside>
}
