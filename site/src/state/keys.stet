// The keyboard's shortcuts.
import widgets/shortcuts { Command }
import ../rules/grid { Cell }
import ../rules/notches { Step }
import ./hand { Tool }
import ./playback
import ./pouring
import ./review
import ./timeline
import ./workshop

pub type Action =
  | pour
  | mop_up
  | step(Step)
  | hold(Tool)
  | adjust(Int)
  | flip
  | remove
  | undo
  | redo
  | let_go

pub live commands: List<Command<Action>> = [
  Command { id: :pour, label: "Pour, or pause", keys: "p" },
  Command { id: :mop_up, label: "Mop up", keys: "m" },
  Command { id: :step(:previous), label: "Previous serving", keys: "," },
  Command { id: :step(:next), label: "Next serving", keys: "." },
  Command { id: :hold(:part(:cup)), label: "Siphon cup", keys: "1" },
  Command { id: :hold(:part(:ladle)), label: "Ladle", keys: "2" },
  Command { id: :hold(:part(:gutter)), label: "Gutter", keys: "3" },
  Command { id: :hold(:part(:leaky)), label: "Leaky gutter", keys: "4" },
  Command { id: :hold(:eraser), label: "Erase", keys: "5" },
  Command { id: :adjust(1), label: "Turn the part up", keys: "]" },
  Command { id: :adjust(-1), label: "Turn the part down", keys: "[" },
  Command { id: :flip, label: "Flip the part", keys: "f" },
  Command { id: :remove, label: "Remove the part", keys: "x" },
  Command { id: :let_go, label: "Let go of a part or a guest", keys: "escape" },
  Command { id: :undo, label: "Undo", keys: "mod+z" },
  Command { id: :redo, label: "Redo", keys: "mod+shift+z" },
]

var listener = shortcuts.Listener()

pub fn press(event: KeyEvent) {
  chosen = @listener.press(event, @commands) else return
  if chosen is :step(step) and not timeline.can_take(step) { return }
  hand.cancel_drag()
  match chosen {
    :pour => pouring.pour_or_pause()
    :mop_up => playback.mop_up()
    :step(step) => timeline.take_step(step)
    :hold(tool) => {
      hand.take_tool(tool)
      review.open(:plumb)
    }
    :adjust(step) => hand.adjust_selected(step)
    :flip => hand.flip_selected()
    :remove => hand.remove_selected()
    :undo => workshop.undo_change()
    :redo => workshop.redo_change()
    :let_go => {
      hand.select(none)
      playback.let_go()
    }
  }
}

// On the wall, the arrows stand in for the pointer, and Enter for its button.
pub fn press_on_wall(event: KeyEvent) {
  under_spout = workshop.plumbing.staircase.spout.below()
  cursor = if hand.cursor is some(cell) and cell.is_on_wall() { cell } else { under_spout }
  match event.key {
    "ArrowLeft" => move_to(cursor.beside(:left))
    "ArrowRight" => move_to(cursor.beside(:right))
    "ArrowUp" => move_to(Cell(cursor.column, cursor.row - 1))
    "ArrowDown" => move_to(cursor.below())
    "Enter" => if not event.repeat { hand.press(cursor) }
    "Delete" | "Backspace" => hand.remove_selected()
    else => return
  }

  event.prevent_default()
}

fn move_to(cell: Cell) {
  if cell.is_on_wall() { hand.point_at(cell) }
}
