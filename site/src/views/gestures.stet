// How a press, a double press, a tap and a swipe are told apart. The other views say which of their
// elements need that, and never ask what kind of pointer they have.
import browser
import widgets/floating
import ../state/hand
import ../state/strokes

// A pen sides with a finger in two of these columns, and with a mouse in the third.
// - `reach` is how many pixels apart the halves of a double press may be. A mouse stays where it
//   is, but a pen or a finger is lifted, and never lands quite where it did.
// - `can_rest` is whether it can be counted on to rest on something until a tooltip comes. A finger
//   can't hover, and nor can every pen.
// - `jolts_sliders` is whether a slider jumps to it at the start of a swipe that goes on to scroll.
//   That has only been seen of a finger, so what a pen sets counts at once.
table Pointer | reach: F64 | can_rest: Bool | jolts_sliders: Bool {
  mouse       | 8.0        | true           | false
  pen         | 32.0       | false          | false
  finger      | 32.0       | false          | true
}

// A handler's event and the browser's own name their pointers differently.
fn Pointer.of(event: PointerEvent) -> Pointer {
  if event.touch { :finger } else if event.pen { :pen } else { :mouse }
}

table Pointer.named(pointer_type: Str) -> Pointer {
  "mouse" => :mouse
  "touch" => :finger
  else    => :pen
}

// A press on the wall, or a pinch. A second finger calls off what the first had begun.
pub fn press_wall(event: PointerEvent) {
  if event.button != 0 { return }
  if hand.drag is none { strokes.begin(event) } else { hand.cancel_drag() }
}

// A drag on the wall, or a swipe that scrolls. It scrolls if the stairs are enlarged, or if the
// page is *cramped*: a control that the player needs is below the window when the page is at its
// top. gestures.css tells the browser which, and the browser cancels the pointer when it scrolls.
var needed_control: HTMLElement? = none
var is_cramped = false

pub fn keep_in_reach(control: HTMLElement) { @needed_control = control }

pub view WallArea(is_enlarged: Bool, children: view(), ...div) {
  <div
    class="wall-area"
    class.enlarged={is_enlarged}
    class.cramped={@is_cramped}
    on.mount={watch_for_swipes(element)}
    ...
  >
    children()
  </div>
}

fn watch_for_swipes(area: HTMLElement) {
  ResizeObserver(_ => measure_room()).observe(area)
  window.on_resize(_ => measure_room())
  area.on_touchstart(touch => spare_gliding_page(touch), passive: false)
}

fn measure_room() {
  control = @needed_control else return
  bottom = control.get_bounding_client_rect().bottom + window.scroll_y
  @is_cramped = bottom > F64(document.document_element.client_height)
}

// A finger that lands on a gliding page only means to stop it. The browser has already taken that
// touch for scrolling, so it can't be canceled.
fn spare_gliding_page(touch: TouchEvent) {
  if not touch.cancelable { hand.cancel_drag() }
}

// A double press. A *cover* is something whose press can leave the wall or a slider under the
// pointer, and the second half mustn't work that. Stet drops a second click, but those act as soon
// as the pointer goes down.
//
// Every dialog is a cover, with its backdrop. A view gives any other `data-cover`, or gives a list
// of them `data-cover-list`.
fn is_on_cover(event: Event) -> Bool {
  event.target_element?.closest("dialog, [data-cover], [data-cover-list] > *") is not none
}

// This is as long as Stet allows for a double click on a button.
const double_press_time = 500ms

// The time tells two presses in one place apart.
data Press { x: F64, y: F64, time: F64 }

// The latest press on a cover, for as long as another could make it a double one.
var first_half: Press? = none
var is_second_half = false

pub fn watch_for_double_presses() {
  document.on_pointerup(event => note_first_half(event), capture: true)
}

fn note_first_half(event: browser.PointerEvent) {
  if is_on_cover(event) {
    @first_half = Press { x: event.client_x, y: event.client_y, time: event.time_stamp }
  }
}

task await_second_half {
  run while @first_half is not none
  restart on @first_half

  document.on_pointerdown(event => compare_with_first_half(event), capture: true)

  // A finger moves a slider by this event, which follows its pointerdown.
  document.on_touchstart(event => drop_if_second_half(event), capture: true, passive: false)
  await sleep(double_press_time)
  @first_half = none
}

fn compare_with_first_half(event: browser.PointerEvent) {
  first = @first_half else return
  distance = (event.client_x - first.x).hypot(event.client_y - first.y)
  @is_second_half = distance <= Pointer.named(event.pointer_type).reach and not is_on_cover(event)
  drop_if_second_half(event)
}

fn drop_if_second_half(event: Event) {
  if @is_second_half {
    event.prevent_default()
    event.stop_propagation()
  }
}

// A tap for a tooltip. This is the id of the `Tipped` that was tapped, until the next press or key.
var tapped_id: HtmlName? = none

task hide_tapped_tip {
  run while @tapped_id is not none

  await Window.wait_for(["pointerdown", "keydown"])
  @tapped_id = none
}

// A span whose tooltip also comes at a tap, since Stet's own needs a pointer that rests. Without
// its tabindex, a browser would give its taps to the nearest control.
pub view Tipped(id: HtmlName, tip: Str, ...span) {
  <span
    id={id}
    tabindex="-1"
    data-tip={tip}
    on.pointerup={if not Pointer.of(event).can_rest { @tapped_id = id }}
    ...
  ></span>
  if @tapped_id == id {
    <floating.Panel
      id="tapped-tip"
      anchor={:element("#{id}")}
      placement={floating.Placement { side: :top, align: :center, gap: 28 }}
    >
      <span role="tooltip">{tip}</span>
    </floating.Panel>
  }
}

// A slide, or a swipe that only begins on a slider. Nobody knows which until the finger lifts or
// the page scrolls, so until then its setting is shown, but doesn't count.
pub helper slider(setting: Int, on.slide: Int) {
  var under_finger: Int? = none
  pub live shown = @under_finger else setting

  pub fn press(event: PointerEvent) {
    if Pointer.of(event).jolts_sliders { @under_finger = setting }
  }

  pub fn move_to(chosen: Int) {
    if @under_finger is none { on.slide(chosen) } else { @under_finger = chosen }
  }

  pub fn lift() {
    chosen = @under_finger.take() else return
    if chosen != setting { on.slide(chosen) }
  }

  pub fn call_off() { @under_finger = none }
}
