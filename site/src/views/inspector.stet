// Explains the picked part and lets it be adjusted, or else explains the tool that's held.
import icons { Icon }
import ../rules/cup { highest_bend }
import ../rules/grid { Cell }
import ../rules/ladle { heaviest_weight }
import ../rules/parts { Part }
import ../state/hand { Tool }
import ../state/workshop
import ./charts { PickedChart }
import ./gestures

table instructions(tool: Tool) -> Str {
  :part(:cup)    => "Click the wall to hang a cup. Click any part to adjust it, or drag it to move it."
  :part(:ladle)  => "Click the wall to hang a ladle. Click any part to adjust it, or drag it to move it."
  :part(:gutter) => "Drag along the wall to lay a gutter. It slopes the way that you drag. Or tap for one, and flip it."
  :part(:leaky)  => "Click the wall to hang a leaky gutter, which splits a stream in half."
  :eraser        => "Click a part, or drag over several, to put them back in the box."
}

fn behavior(part: Part) -> Text {
  match part {
    :cup(bend) => "Holds soup until it has {bend.with_noun("spoonful", "spoonfuls")}, then drains completely, straight down."
    :ladle(weight, side) => "Tips the first {weight} of a stream down to the {side.name}. The rest falls past, and holds it down until the stream stops."
    :gutter(side) => "Carries soup to the {side.name}."
    :leaky(side) => "Drips one spoonful, carries the next to the {side.name}, and so on."
  }
}

pub view Inspector() {
  <section class="inspector" aria-label="Picked part" tabindex="-1">
    if hand.selected is some(cell) and hand.selected_part is some(part) {
      <Picked cell={cell} part={part}/>
    } else {
      <p class="muted">{instructions(hand.tool)}</p>
    }
  </section>
}

view Picked(cell: Cell, part: Part) {
  live is_cup = part.kind() == :cup

  <header>
    <h3>{workshop.plumbing.name_at(cell) else part.kind().title}</h3>
    if not @is_cup {
      <button class="small" disabled={workshop.is_locked} on.click={hand.flip_selected()}>
        <Icon name={icons.arrow_left_right}/>"Flip"
      </button>
    }
    <button class="small" disabled={workshop.is_locked} on.click={hand.remove_selected()}>
      "Remove"
    </button>
  </header>
  if part.setting() is some(setting) {
    <Setting is_cup={@is_cup} setting={setting}/>
  }
  <p>{behavior(part)}</p>
  <PickedChart/>
}

view Setting(is_cup: Bool, setting: Int) {
  live slider = gestures.slider(setting, on.slide: hand.slide_to(value))

  <div class="setting">
    <label for="setting">
      if is_cup { "Bend" } else { "Counterweight" }
    </label>
    <input
      id="setting"
      type="range"
      min="1"
      max={if is_cup { highest_bend } else { heaviest_weight }}
      disabled={workshop.is_locked}
      value={@slider.shown}
      on.pointerdown={@slider.press(event)}
      on.input={@slider.move_to(value)}
      on.pointerup={@slider.lift()}
      on.pointercancel={@slider.call_off()}
      on.change={workshop.end_slide()}
    />
    <b>"{@slider.shown}"</b>
  </div>
}
