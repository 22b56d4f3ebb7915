// The cauldron, on its ledge and over its fire.
import browser
import ../rules/staircase { Staircase }
import ./brush { Pen, at, block, disc, fill, glow, oval, scatter, soup, soup_shine, stroke }
import ./layout { Point, origin }

pub type Heat = simmering | boiling_over | covered

pub fn draw(pen: Pen, staircase: Staircase, heat: Heat, seconds: F64) {
  at(pen, origin(staircase.spout), () => {
    // It's drawn with the spout on its right, from the middle of its rim.
    pen.scale(-staircase.cauldron_side.step, 1)
    pen.translate(-72, 8)
    draw_pot(pen)
    draw_fire(pen, if heat == :covered { 0.4 } else { 1.0 }, seconds)
    fill(pen, "#6b5a58", "M-53 84 H47 V92 H36 l-8 9 h-62 l-8 -9 H-53 Z")
    if heat == :covered { draw_lid(pen) } else { draw_bubbles(pen, seconds) }
    block(pen, "#6a6f80", -47, -2, 94, 9, radius: 4.5)
    stroke(pen, "#6a6f80", 6, "M44 4 L66 8")
    if heat == :boiling_over { stroke(pen, soup, 6, "M32 -4 Q48 -3 71 2") }
  })
}

fn draw_pot(pen: Pen) {
  belly = "M-40 4 C-62 40 -40 72 0 72 C40 72 62 40 40 4 Z"
  fill(pen, "#14141c", belly)
  stroke(pen, "#565a6b", 2, belly)
  stroke(pen, "#565a6b", 4, "M-34 18 Q-41 36 -31 50")
  stroke(pen, "#6a6f80", 3, "M-9 20 a10 10 0 1 0 18 0")
}

fn draw_fire(pen: Pen, strength: F64, seconds: F64) {
  glow(pen, "255 120 30", 0.35 * strength, Point(0, 74), 70)
  for flame in 0..6 {
    x = 12.0 * F64(flame) - 30.0
    flicker = (seconds * (6.0 + 3.0 * scatter(flame)) + F64(flame)).sin()
    tall = strength * (28.0 - 0.3 * x.abs() + 5.0 * flicker)
    tip = "{x + 2.0 * flicker} {83.0 - tall}"
    fill(pen, "#f0502a", "M{x - 8.0} 83 Q{x - 10.0} 73 {tip} Q{x + 10.0} 73 {x + 8.0} 83")
    oval(pen, "#ffd24a", x, 80, 4, 0.35 * tall)
  }
}

fn draw_bubbles(pen: Pen, seconds: F64) {
  oval(pen, soup, 0, -1, 42, 7)
  for bubble in 0..7 {
    growth = (seconds * 0.9 + scatter(bubble + 5)).floor_mod(1.0)
    x = 10.5 * F64(bubble) - 32.0
    disc(pen, soup, x, -4, 3.0 + 6.0 * growth)
    disc(pen, soup_shine, x - 1.5, -5.0 - 4.0 * growth, 2.0 * growth)
  }

  brush.steam(pen, Point(0, -14), 24, seconds)
}

fn draw_lid(pen: Pen) {
  fill(pen, "#565a6b", "M-44 0 Q0 -28 44 0 Z")
  disc(pen, "#8b91a3", 0, -17, 5)
}
