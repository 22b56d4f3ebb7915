// Soup that's on its way, and soup that has been spilled.
import browser
import ../rules/grid { Cell }
import ../rules/pour { Pour }
import ../rules/replay { Replay }
import ./brush { Pen, oval, soup, soup_shine }
import ./layout { origin }
import ./motion { position }

// Each spoonful trails back to where it was a tick ago, so those in a surge join into one stream.
pub fn draw_streams(pen: Pen, replay: Replay, time: F64) {
  pen.begin_path()
  for index in 0..replay.at(motion.tick_at(time)).spoonfuls.size {
    head = position(replay, index, time) else continue
    tail = position(replay, index, time - 1.0) else head
    pen.move_to(tail.x, tail.y)
    pen.line_to(head.x, head.y + 0.1)
  }

  for (color, width) in [("rgb(255 140 30 / 0.2)", 15.0), (soup, 8.0), (soup_shine, 2.0)] {
    pen.stroke_style = color
    pen.line_width = width
    pen.stroke()
  }
}

pub fn draw_puddles(pen: Pen, pour: Pour) {
  var puddles = Map<Cell, Int>()
  for spoonful in pour.spoonfuls {
    if spoonful.is_spilled() { puddles.get_or_insert(spoonful.cell, 0) += 1 }
  }

  for cell, amount in puddles {
    floor = origin(cell.below())
    size = F64(amount).cbrt()
    oval(pen, soup, floor.x, floor.y - 1.0, min(8.0 + 7.0 * size, 28.0), 2.0 + size)
    oval(pen, soup_shine, floor.x - 3.0, floor.y - size, 3.0 * size, 0.9)
  }
}
