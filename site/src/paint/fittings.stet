// Cups, ladles and gutters. Each is drawn from the middle of its cell's top edge.
import browser
import ../rules/cup { Cup }
import ../rules/grid { Cell, Side }
import ../rules/ladle { Ladle }
import ../rules/parts { Part }
import ../rules/plumbing { Plumbing }
import ./brush { Pen, at, block, disc, fill, ink, parchment, soup, soup_shine, stroke, write }
import ./layout { Point, inlet_depth }

const brass = "#d9b25a"
const glass = "#b5dbe8"
const cup_outline = "M-21 17 L-15 44 Q-14 47 -11 47 H11 Q14 47 15 44 L21 17"

// A cup widens toward its brim, so each spoonful raises the level less than the last.
fn surface(level: Int) -> F64 { 46.0 - 28.0 * (F64(level) / F64(cup.brim)).pow(0.6) }

pub fn draw_cup(pen: Pen, vessel: Cup) {
  fill(pen, "rgb(150 200 230 / 0.16)", cup_outline)
  if vessel.level > 0 {
    pen.save()
    pen.clip(Path2D(cup_outline))
    block(pen, soup, -22, surface(vessel.level), 44, 32)
    block(pen, soup_shine, -22, surface(vessel.level), 44, 1.5)
    pen.restore()
  }

  stroke(pen, glass, 2, cup_outline)
  siphon = "M-8 43 V{surface(vessel.bend) + 4.0} a4 4 0 0 1 8 0 V52"
  stroke(pen, "#eef7fa", 5, siphon)
  stroke(pen, if vessel.is_running { "#e8600e" } else { "#3a4460" }, 2.6, siphon)
}

// `tilt` goes from 0 when the ladle is upright to 1 when it's right over.
pub fn draw_ladle(pen: Pen, vessel: Ladle, side: Side, tilt: F64) {
  at(pen, Point(-13.0 * F64(side.step), 23), () => {
    pen.scale(side.step, 1)
    pen.rotate(0.85 * tilt)
    stroke(pen, brass, 3, "M-12 0 H2")
    disc(pen, "#98a0b5", -12, 1, 3.5 + 0.7 * F64(vessel.weight))
    scoop = "M1 0 a13 15 0 0 0 26 1 l6 -4"
    fill(pen, "#54401f", scoop)
    if vessel.level > 0 {
      pen.save()
      pen.clip(Path2D(scoop))
      block(pen, soup, 0, 14.0 - 14.0 * F64(vessel.level) / F64(vessel.weight), 34, 18)
      pen.restore()
    }

    stroke(pen, brass, 3, scoop)
    disc(pen, parchment, 0, 0, 2.8)
  })
}

fn draw_gutter(pen: Pen, plumbing: Plumbing, cell: Cell, side: Side, is_leaky: Bool) {
  is_first = plumbing.slope_at(cell.beside(side.opposite())) != side
  is_last = plumbing.slope_at(cell.beside(side)) != side
  (from, to) = (if is_first { -13 } else { -25 }, if is_last { 39 } else { 25 })
  depth = inlet_depth(plumbing, cell)
  drop = max(inlet_depth(plumbing, cell.beside(side)) - depth, 0.0)
  at(pen, Point(0, depth), () => {
    pen.transform(side.step, drop / layout.cell_size, 0, 1, 0, 0)
    fill(pen, "#20514f", "M{from} -3 H{to} V4 H{from} Z")
    fill(pen, "#479a8e", "M{from} 3 H{to} V10 H{from} Z")
    if is_first { block(pen, "#479a8e", -16, -5, 5, 15, radius: 2) }
    stroke(pen, "#c6f2e6", 1.4, "M14 4.2 l3 2.3 l-3 2.3 M19 4.2 l3 2.3 l-3 2.3")
    if is_leaky {
      fill(pen, "#e59a86", "M-10 3 H10 L6 18 H-6 Z")
      block(pen, ink, -3, 2.5, 6, 16)
    }
  })
}

pub fn draw_empty(pen: Pen, plumbing: Plumbing, cell: Cell, part: Part) {
  match part {
    :cup(bend) => draw_cup(pen, Cup(bend))
    :ladle(weight, side) => draw_ladle(pen, Ladle(weight), side, 0)
    :gutter(side) | :leaky(side) => draw_gutter(pen, plumbing, cell, side, part.kind() == :leaky)
  }
}

// The tag gives a vessel's letter, and its bend or its weight.
pub fn draw_tag(pen: Pen, letter: Str, setting: Int) {
  block(pen, "#5d5474", -14, -7, 28, 14, radius: 3)
  block(pen, parchment, -1, -7, 15, 14, radius: 3)
  write(pen, "white", 11, letter, -7.3, 0.7)
  write(pen, ink, 12, "{setting}", 6.4, 0.7)
}
