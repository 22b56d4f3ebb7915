// The picture of the stairs.
import browser
import ../state/hand
import ../state/keys
import ../state/strokes
import ../state/workshop
import ./gestures
import ./painter { paint_backdrop, paint_scene }

pub view Stage() {
  var is_enlarged = false

  <div class="stage" class.enlarged={@is_enlarged}>
    <gestures.WallArea class="layers" is_enlarged={@is_enlarged}>
      <canvas id="backdrop" aria-hidden="true" on.mount={await paint_backdrop(element)}></canvas>
      <canvas
        id="wall"
        role="application"
        tabindex="0"
        aria-label="The stairs. The arrow keys move, and Enter hangs or picks a part, or follows a guest."
        on.mount={await paint_scene(element)}
        on.pointerdown={gestures.press_wall(event)}
        on.pointermove={strokes.move_to(event)}
        on.pointerup={strokes.end()}
        on.pointercancel={hand.cancel_drag()}
        on.pointerleave={hand.point_at(none)}
        on.keydown={keys.press_on_wall(event)}
        on.keyup={if event.key == "Enter" { strokes.end() }}
        on.blur={hand.cancel_drag()}
      ></canvas>
      <p id="cursor" class="sr-only" aria-live="polite">
        if hand.cursor is some(cell) and cell.is_on_wall() {
          "Column {cell.column + 1}, row {cell.row + 1}: {workshop.plumbing.describe(cell)}"
        }
      </p>
    </gestures.WallArea>
  </div>
  <button class="enlarge small" data-cover="" on.click={@is_enlarged = not @is_enlarged}>
    if @is_enlarged { "Show the whole staircase" } else { "Enlarge the stairs" }
  </button>
}
