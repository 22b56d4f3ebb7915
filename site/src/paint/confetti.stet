// Peas, carrots and croutons, thrown when supper is served.
import browser
import ./brush { Pen, at, block, scatter }
import ./layout { Point, height, width }

const colors: List<Text> = ["#8fd16a", "#ff8f1f", "#f0c35a", "#f4b6d2"]

pub fn draw(pen: Pen, seconds_since_thrown: F64) {
  for piece in 0..120 {
    age = seconds_since_thrown - 1.5 * scatter(piece + 200)
    y = (170.0 + 130.0 * scatter(piece + 400)) * age
    if y <= 0.0 or y > height { continue }
    at(pen, Point(width * scatter(piece) + 18.0 * (3.0 * age).sin(), y), () => {
      pen.rotate(4.0 * age + F64(piece))
      block(pen, colors[piece % colors.size], -5, -3.5, 10, 7, radius: 2.5)
    })
  }
}
