// A double click or tap on something that then goes away mustn't work whatever takes its place.
// Stet drops the second click, but the wall and the sliders act as soon as the pointer goes down.
import browser

// A press on one of these can leave the wall or a slider under the pointer. A dialog's backdrop
// counts as the dialog.
const covers = "dialog, .toast, .enlarge"

// This is as long as Stet allows for a double click on a button.
const double_press_time = 500ms

// The time tells two presses in one place apart.
data Press { x: F64, y: F64, time: F64 }

// The latest press on a cover, for as long as another could make it a double one.
var first_half: Press? = none
var is_second_half = false

pub fn watch() {
  document.on_pointerup(event => note_first_half(event), capture: true)
}

fn is_on_cover(event: Event) -> Bool { event.target_element?.closest(covers) is not none }

fn note_first_half(event: browser.PointerEvent) {
  if is_on_cover(event) {
    @first_half = Press { x: event.client_x, y: event.client_y, time: event.time_stamp }
  }
}

task await_second_half {
  run while @first_half is not none
  restart on @first_half

  document.on_pointerdown(event => judge(event), capture: true)

  // A finger moves a slider by this event, which follows its pointerdown.
  document.on_touchstart(event => drop_if_second_half(event), capture: true, passive: false)
  await sleep(double_press_time)
  @first_half = none
}

fn judge(event: browser.PointerEvent) {
  first = @first_half else return

  // A finger never lands quite where it did.
  reach = if event.pointer_type == "mouse" { 8.0 } else { 32.0 }
  distance = (event.client_x - first.x).hypot(event.client_y - first.y)
  @is_second_half = distance <= reach and not is_on_cover(event)
  drop_if_second_half(event)
}

fn drop_if_second_half(event: Event) {
  if @is_second_half {
    event.prevent_default()
    event.stop_propagation()
  }
}
