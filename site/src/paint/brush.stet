// Short ways to put shapes on a canvas. Outlines are written in SVG's path notation.
import browser
import math { tau }
import ./layout { Point }

pub type Pen = CanvasRenderingContext2D

pub const soup = "#ff8f1f"
pub const soup_shine = "#ffd27a"
pub const parchment = "#f6e9cf"
pub const ink = "#241a22"

pub fn fill(pen: Pen, color: Str, outline: Str) {
  pen.fill_style = color
  pen.fill(Path2D(outline))
}

pub fn stroke(pen: Pen, color: Str, width: F64, outline: Str) {
  pen.stroke_style = color
  pen.line_width = width
  pen.stroke(Path2D(outline))
}

pub fn block(pen: Pen, color: Str, x: F64, y: F64, width: F64, height: F64, radius: F64 = 0.0) {
  pen.fill_style = color
  pen.begin_path()
  pen.round_rect(x, y, width, height, [radius])
  pen.fill()
}

pub fn oval(pen: Pen, color: Str, x: F64, y: F64, across: F64, down: F64) {
  pen.fill_style = color
  pen.begin_path()
  pen.ellipse(x, y, across, down, 0, 0, tau)
  pen.fill()
}

pub fn disc(pen: Pen, color: Str, x: F64, y: F64, radius: F64) {
  oval(pen, color, x, y, radius, radius)
}

// Writes bold text, centered on the point.
pub fn write(pen: Pen, color: Str, size: Int, text: Str, x: F64, y: F64) {
  pen.font = "bold {size}px Helvetica, Arial, sans-serif"
  pen.text_align = :center
  pen.text_baseline = :middle
  pen.fill_style = color
  pen.fill_text(text, x, y)
}

// Three wisps, `spacing` apart, that rise and fade.
pub fn steam(pen: Pen, base: Point, spacing: F64, seconds: F64) {
  for wisp in [-1.0, 0.0, 1.0] {
    age = (seconds * 0.6 + wisp * 0.37).floor_mod(1.0)
    curl = "M{base.x + wisp * spacing} {base.y - 12.0 * age} q4 -4 0 -8 t0 -8"
    stroke(pen, "rgb(255 245 230 / {age * (1.0 - age) * 1.3})", 2.5, curl)
  }
}

// A pool of light. `rgb` is three numbers, such as "255 160 60".
pub fn glow(pen: Pen, rgb: Str, strength: F64, center: Point, radius: F64) {
  light = pen.create_radial_gradient(center.x, center.y, 0, center.x, center.y, radius)
  light.add_color_stop(0, "rgb({rgb} / {strength})")
  light.add_color_stop(1, "rgb({rgb} / 0)")
  pen.fill_style = light
  pen.fill_rect(center.x - radius, center.y - radius, 2.0 * radius, 2.0 * radius)
}

// Draws with the origin moved to `place`, and then puts the pen back as it was.
pub fn at(pen: Pen, place: Point, draw: fn()) {
  pen.save()
  pen.translate(place.x, place.y)
  draw()
  pen.restore()
}

// A number from 0 to 1 that looks random, but is the same each time the picture is drawn.
pub fn scatter(seed: Int) -> F64 { ((F64(seed) * 12.9898).sin() * 43758.5453).floor_mod(1.0) }

// Gives the canvas a pixel for each of the screen's, and scales its pen to the picture's units.
// Returns true if the size changed, which wipes the canvas.
pub fn fit_to_screen(pen: Pen) -> Bool {
  canvas = pen.canvas
  pixels = (F64(canvas.client_width) * window.device_pixel_ratio).round().to_int_clamped(1, 4096)
  scale = F64(pixels) / layout.width
  is_resized = canvas.width != pixels
  if is_resized {
    canvas.width = pixels
    canvas.height = (layout.height * scale).round().to_int_clamped(1, 4096)
  }

  pen.set_transform(scale, 0, 0, scale, 0, 0)
  pen.line_cap = :round
  pen.line_join = :round
  is_resized
}
