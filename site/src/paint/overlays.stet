// Chalk, frames, dots and light, which help with the plumbing and aren't part of the castle.
import browser
import ../rules/grid { Cell }
import ../rules/parts { Part }
import ../rules/plumbing { Plumbing }
import ../rules/trail { Trail }
import ./brush { Pen, at }
import ./fittings
import ./layout { Point, cell_size, origin }
import ./motion

const chalk = "rgb(255 255 255 / 0.8)"
const lamplight = "rgb(255 226 150 / 0.26)"

// Outlines the block of cells that has these two at its corners.
pub fn draw_frame(pen: Pen, color: Str, corner: Cell, opposite: Cell) {
  (a, b) = (origin(corner), origin(opposite))
  (width, height) = ((a.x - b.x).abs() + cell_size, (a.y - b.y).abs() + cell_size)
  pen.stroke_style = color
  pen.line_width = 2
  pen.begin_path()
  pen.round_rect(min(a.x, b.x) - cell_size / 2.0, min(a.y, b.y), width, height + 3.0, [7])
  pen.stroke()
}

// A faint picture of a part that isn't there yet.
pub fn draw_ghost(pen: Pen, plumbing: Plumbing, cell: Cell, part: Part) {
  at(pen, origin(cell), () => {
    pen.global_alpha = 0.45
    fittings.draw_empty(pen, plumbing, cell, part)
  })
}

// The part is sketched too, unless the one that's there is of its kind and faces its way.
pub fn draw_chalk(pen: Pen, plumbing: Plumbing, cell: Cell, part: Part) {
  fitted = plumbing.part_at(cell)
  if fitted?.kind() != part.kind() or fitted?.side() != part.side() {
    draw_ghost(pen, plumbing, cell, part)
  }

  at(pen, origin(cell), () => {
    square = "M-22 3 H22 V{if part.slope() is none { 51 } else { 26 }} H-22 Z"
    pen.set_line_dash([3, 5])
    brush.fill(pen, "rgb(255 255 255 / 0.08)", square)
    brush.stroke(pen, chalk, 1.5, square)
  })
}

pub fn draw_number(pen: Pen, cell: Cell, setting: Int) {
  at(pen, layout.number_center(cell), () => {
    size = layout.number_size
    brush.block(pen, "#bfe6ff", -size.x / 2.0, -size.y / 2.0, size.x, size.y, radius: 4)
    brush.write(pen, brush.ink, 14, "{setting}", 0, 1)
  })
}

pub fn cross_out(pen: Pen, cell: Cell) {
  at(pen, origin(cell), () => brush.stroke(pen, chalk, 2, "M-14 6 l28 28 M14 6 l-28 28"))
}

// Lights each cell that a guest's soup has been in, and dots the routes to an empty bowl.
pub fn draw_trail(pen: Pen, plumbing: Plumbing, trail: Trail) {
  for cell in trail.cells {
    top = origin(cell)
    brush.block(pen, lamplight, top.x - 24.0, top.y + 1.0, 48, 48, radius: 7)
  }

  if trail.routes is some(hops) { draw_routes(pen, plumbing, hops) }
}

// Dots the way that the soup will go. Gutters show their own.
pub fn draw_routes(pen: Pen, plumbing: Plumbing, hops: [(Cell, Cell)]) {
  for (from, to) in hops {
    if from.row == to.row { continue }
    is_tipped = from.column != to.column
    start = if is_tipped { motion.outlet(plumbing, from) } else { motion.inlet(plumbing, from) }
    draw_dots(pen, start, motion.inlet(plumbing, to))
  }
}

fn draw_dots(pen: Pen, start: Point, end: Point) {
  for share in [0.25, 0.5, 0.75, 1.0] {
    dot = start.toward(end, share)
    brush.disc(pen, "#b06a28", dot.x, dot.y, 2)
  }
}
