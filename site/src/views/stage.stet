// The picture of the stairs, and what a pointer does on it.
import browser
import ../paint/layout { Point }
import ../rules/grid { Cell }
import ../state/hand
import ../state/keys
import ../state/playback
import ../state/review
import ../state/workshop
import ./painter { paint_backdrop, paint_scene }

// Guests can be clicked only while there's soup on the stairs.
fn guest_at(cell: Cell) -> Int? {
  if playback.phase == :dry { none } else { workshop.plumbing.staircase.guest_at(cell) }
}

fn cell_under(event: PointerEvent) -> Cell {
  point = Point(event.x, event.y) * (layout.width / event.width)
  is_plumbing = playback.phase == :dry or (hand.drag is some(drag) and guest_at(drag.from) is none)
  if is_plumbing {
    layout.cell_at(workshop.plumbing, point)
  } else {
    layout.cell_or_guest_at(workshop.plumbing, point)
  }
}

// A second finger means a pinch, so it calls off what the first had begun.
fn press(event: PointerEvent) {
  if event.button != 0 { return }
  if hand.drag is none { hand.press(cell_under(event)) } else { hand.cancel_drag() }
}

// A click on a guest follows them. Working on the wall brings the tools back, in place of the
// charts.
fn release() {
  stroke = hand.drag else return
  if guest_at(stroke.from) is some(guest) and guest_at(stroke.to) == guest {
    hand.cancel_drag()
    review.follow(guest)
  } else {
    hand.release()
    review.open(:plumb)
  }
}

// Whether Pour is below the window when the page is at its top. A finger then has to scroll.
var is_cramped = false

fn measure_room() {
  pour = document.query_selector("#pour") else return
  page = document.document_element
  @is_cramped = pour.get_bounding_client_rect().bottom + window.scroll_y > F64(page.client_height)
}

// A finger that lands on a gliding page only means to stop it. The browser has already taken that
// touch for scrolling, so it can't be canceled.
fn spare_gliding_page(touch: TouchEvent) {
  if not touch.cancelable { hand.cancel_drag() }
}

fn watch_scrolling(layers: HTMLElement) {
  ResizeObserver(_ => measure_room()).observe(layers)
  window.on_resize(_ => measure_room())
  layers.on_touchstart(touch => spare_gliding_page(touch), passive: false)
}

pub view Stage() {
  var is_enlarged = false

  <div class="stage" class.enlarged={@is_enlarged} class.cramped={@is_cramped}>
    <div class="layers" on.mount={watch_scrolling(element)}>
      <canvas id="backdrop" aria-hidden="true" on.mount={await paint_backdrop(element)}></canvas>
      <canvas
        id="wall"
        role="application"
        tabindex="0"
        aria-label="The stairs. The arrow keys move, and Enter hangs or picks a part, or follows a guest."
        on.mount={await paint_scene(element)}
        on.pointerdown={press(event)}
        on.pointermove={hand.point_at(cell_under(event))}
        on.pointerup={release()}
        on.pointercancel={hand.cancel_drag()}
        on.pointerleave={hand.point_at(none)}
        on.keydown={keys.press_on_wall(event)}
        on.keyup={if event.key == "Enter" { release() }}
        on.blur={hand.cancel_drag()}
      ></canvas>
      <p id="cursor" class="sr-only" aria-live="polite">
        if hand.cursor is some(cell) and cell.is_on_wall() {
          "Column {cell.column + 1}, row {cell.row + 1}: {workshop.plumbing.describe(cell)}"
        }
      </p>
    </div>
  </div>
  <button class="enlarge small" data-cover="" on.click={@is_enlarged = not @is_enlarged}>
    if @is_enlarged { "Show the whole staircase" } else { "Enlarge the stairs" }
  </button>
}
