// The tool that the player holds, where they're pointing, and the part that they've picked.
import widgets/toasts
import ../rules/grid { Cell }
import ../rules/parts { Kind, Part }
import ../rules/plumbing { Plumbing }
import ../rules/stroke { Intent, Stroke, explain }
import ./workshop

pub type Tool = part(Kind) | eraser

pub var tool = first_tool()
pub var cursor: Cell? = none
pub var selected: Cell? = none
pub var drag: Stroke? = none

// A new part is a copy of the last one of its kind that was adjusted.
var patterns = Map<Kind, Part>()

pub live selected_part = if @selected is some(cell) {
  workshop.plumbing.part_at(cell)
} else {
  none
}

// The plumbing as it would be if the drag ended now.
pub live preview = previewed(workshop.plumbing, @drag)

fn previewed(plumbing: Plumbing, stroke: Stroke?) -> Plumbing {
  unfinished = stroke else return plumbing
  unfinished.applied_to(plumbing) catch _ { plumbing }
}

pub fn new_part(kind: Kind) -> Part {
  if @patterns.get(kind) is some(pattern) { return pattern }
  staircase = workshop.plumbing.staircase
  downhill = staircase.cauldron_side.opposite()
  match kind {
    :cup => Part.cup(1).set_to(staircase.serving)
    :ladle => :ladle(2, staircase.cauldron_side)
    :gutter => :gutter(downhill)
    :leaky => :leaky(downhill)
  }
}

fn first_tool() -> Tool {
  :part(if workshop.plumbing.staircase.stock.cups > 0 { :cup } else { :ladle })
}

// Starts afresh, for another staircase.
pub fn empty() {
  @tool = first_tool()
  @patterns = Map()
  @selected = none
  @drag = none
}

pub fn take_tool(chosen: Tool) { @tool = chosen }

pub fn select(cell: Cell?) {
  @selected = cell
  workshop.end_slide()
}

pub fn point_at(cell: Cell?) {
  @cursor = cell
  if edit @drag is some(drag) and cell is some(to) { drag.to = to }
}

pub fn press(cell: Cell) {
  @cursor = cell
  @drag = Stroke { intent: intent_at(cell), from: cell, to: cell }
}

fn intent_at(cell: Cell) -> Intent {
  :part(kind) = @tool else return :erase
  part = workshop.plumbing.part_at(cell) else return :fit(new_part(kind))

  // Someone who's laying gutters and drags from the end of one means to lengthen it.
  if kind == :gutter and part.kind() == :gutter { :fit(part) } else { :move }
}

pub fn release() {
  stroke = @drag.take() else return
  changed = stroke.applied_to(workshop.plumbing) catch refusal {
    return toasts.show(explain(refusal))
  }

  workshop.change_to(changed, stroke.handling(workshop.plumbing))
  select(stroke.to)
}

pub fn cancel_drag() { @drag = none }

pub fn flip_selected() { replace_selected(@selected_part?.flipped()) }

pub fn adjust_selected(step: Int) {
  part = @selected_part else return
  setting = part.setting() else return
  replace_selected(part.set_to(setting + step))
}

pub fn slide_to(setting: Int) {
  replace_selected(@selected_part?.set_to(setting), is_slide: true)
}

pub fn remove_selected() { replace_selected(none) }

fn replace_selected(replacement: Part?, is_slide: Bool = false) {
  cell = @selected else return
  var changed = copy workshop.plumbing
  changed.remove(cell)
  if replacement is some(part) {
    if not workshop.is_locked { @patterns[part.kind()] = part }
    changed.fit(cell, part) catch _ { panic("a part fits where one of its kind has just been") }
  }

  workshop.change_to(changed, :in_place, is_slide: is_slide)
}
