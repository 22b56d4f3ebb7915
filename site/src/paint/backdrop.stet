// The parts of the picture that never move: the wall, its windows, and the stairs.
import browser
import ../rules/grid { Cell, columns, rows }
import ../rules/plumbing { Plumbing }
import ../rules/staircase { Staircase }
import ./brush { Pen, at, block, disc, fill, glow, oval, scatter, stroke }
import ./layout { Point, cell_size, height, origin, top_of_row, width }

const window_outline = "M-42 200 V70 Q-42 22 0 0 Q42 22 42 70 V200 Z"
const wall_hues = [252, 200, 160, 280, 228, 350, 185, 25, 315]
const pennant_colors: List<Text> = ["#8c3346", "#a8843c", "#3c6a80"]

// Windows go where the finished plumbing won't cover them.
pub fn draw(pen: Pen, finished: Plumbing, supper_index: Int) {
  hue = wall_hues[supper_index]
  block(pen, "hsl({hue} 25% 12.5%)", 0, 0, width, height)
  draw_bricks(pen, hue, 21, 15.0, 75.0)
  for index, column in [2, 6, 10, 14, 18].filter(place => is_clear(finished, place)) {
    at(pen, origin(Cell(column, 1)), () => draw_window(pen, column, index == 0))
  }

  draw_bunting(pen)
  draw_pegs(pen, finished.staircase)
  glow(pen, "255 140 50", 0.2, origin(finished.staircase.spout.below()), 430)
  draw_stairs(pen, finished.staircase)
}

fn draw_bricks(pen: Pen, hue: Int, saturation: Int, lightness: F64, length: F64) {
  course_height = length / 2.0
  for course in 0..=(height / course_height).to_int_clamped() {
    for brick in 0..=(width / length).to_int_clamped() {
      shade = lightness + 2.6 * scatter(course * 31 + brick)
      x = (F64(brick) - F64(course % 2) / 2.0) * length
      y = F64(course) * course_height + 5.0
      color = "hsl({hue} {saturation}% {shade}%)"
      block(pen, color, x + 1.0, y + 1.0, length - 2.0, course_height - 2.0, radius: 3)
    }
  }
}

fn is_clear(plumbing: Plumbing, column: Int) -> Bool {
  plumbing.staircase.floors[column] > 6
    and not plumbing.parts.any((cell, _) => (cell.column - column).abs() <= 1 and cell.row <= 4)
}

fn draw_window(pen: Pen, column: Int, has_moon: Bool) {
  glow(pen, "110 140 230", 0.13, Point(0, 120), 190)
  stroke(pen, "#38334d", 14, window_outline)
  fill(pen, "#18234d", window_outline)
  for star in 0..14 {
    seed = column * 40 + star
    disc(pen, "#aebbe8", 68.0 * scatter(seed) - 34.0, 45.0 + 110.0 * scatter(seed + 20), 1)
  }

  if has_moon {
    disc(pen, "#e9e6c9", 18, 62, 12)
    disc(pen, "#18234d", 12, 58, 11)
  }

  fill(pen, "#111834", "M-42 200 V176 Q-20 160 4 176 Q24 164 42 170 V200 Z")
  stroke(pen, "#38334d", 4, "M0 0 V200 M-42 85 H42 M-42 142 H42")
  block(pen, "#45405c", -55, 200, 110, 9, radius: 2)
}

fn draw_bunting(pen: Pen) {
  for pennant in 0..35 {
    along = (F64(pennant % 7) + 0.5) / 7.0
    at(pen, Point(30.0 * F64(pennant) + 15.0, 72.0 * along * (1.0 - along)), () => {
      pen.rotate(0.33 * (1.0 - 2.0 * along))
      stroke(pen, "#57506b", 1.5, "M-16 0 H16")
      fill(pen, pennant_colors[pennant % 3], "M-9 0 H9 L0 20 Z")
    })
  }
}

fn draw_pegs(pen: Pen, staircase: Staircase) {
  for column in 0..columns {
    for row in 0..rows {
      if not staircase.has_room_at(Cell(column, row)) { continue }
      top = origin(Cell(column, row))
      disc(pen, "rgb(220 210 255 / 0.16)", top.x, top.y + cell_size / 2.0, 1.8)
    }
  }
}

fn draw_stairs(pen: Pen, staircase: Staircase) {
  var treads = "M0 {top_of_row(staircase.floors[0])}"
  for floor in staircase.floors { treads.add(" V{top_of_row(floor)} h{cell_size}") }

  stroke(pen, "rgb(0 0 0 / 0.18)", 14, treads)
  pen.save()
  pen.clip(Path2D("{treads} V{height} H0 Z"))
  block(pen, "#3a2f35", 0, 0, width, height)
  draw_bricks(pen, 8, 11, 28.0, 50.0)
  for column in 1..columns - 1 by 3 {
    if staircase.floors[column - 1..column + 2].all(floor => floor <= rows - 3) {
      at(pen, origin(Cell(column, rows)), () => draw_cellar(pen, column / 3))
    }
  }

  stroke(pen, "#d9a441", 14, treads)
  stroke(pen, "#97283c", 11, treads)
  pen.restore()
}

fn draw_cellar(pen: Pen, number: Int) {
  arch = "M-50 30 V-45 A50 50 0 0 1 50 -45 V30"
  stroke(pen, "#6b5a58", 14, arch)
  fill(pen, "#1c1519", arch)
  glow(pen, "255 170 80", 0.3, Point(0, -58), 60)
  stroke(pen, "#6b5a58", 1.5, "M0 -95 V-68")
  block(pen, "#ffd27a", -4, -68, 8, 12, radius: 3)
  if number % 3 == 1 { return draw_cat(pen) }
  for (x, y) in [(-21.0, 10.0), (21.0, 10.0), (0.0, -24.0)] {
    disc(pen, "#3b3034", x, y, 20)
    disc(pen, "#6a452c", x, y, 17)
    stroke(pen, "#4d3120", 1.5, "M{x - 6.0} {y - 15.0} v30 m12 0 v-30")
    disc(pen, "#2b1c14", x, y + 7.0, 2.5)
  }
}

fn draw_cat(pen: Pen) {
  fur = "#77707f"
  stroke(pen, fur, 6, "M12 26 Q38 26 30 0")
  oval(pen, fur, 0, 12, 17, 21)
  oval(pen, fur, 0, -14, 13, 11)
  fill(pen, fur, "M-13 -16 L-11 -32 L0 -22 L11 -32 L13 -16 Z")
  for x in [-5.0, 5.0] {
    disc(pen, "#e8e070", x, -15, 3)
    oval(pen, brush.ink, x, -15, 1, 2.6)
  }
}
