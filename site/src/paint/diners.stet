// The guests, with their bowls, their slippers and their place cards.
import browser
import ../rules/guests { Guest }
import ../rules/staircase { Seat }
import ../rules/verdict { Service }
import ./brush { Pen, at, block, disc, fill, ink, oval, parchment, soup, stroke, write }
import ./layout { Point, origin }

data Costume { robe: Str, skin: Str, hat_color: Str, hat: Str }

// A hat is drawn from the middle of the head, on someone who faces right.
table costume(guest: Guest) -> Costume {
  :queen    => Costume("#c2477a", "#f3cba8", "#f5c84c", "M-8 -6 l-3 -12 l6 5 l5 -9 l5 9 l6 -5 l-3 12 Z")
  :king     => Costume("#c43d3d", "#b97c52", "#f5c84c", "M-11 -5 v-13 l5.5 6 l5.5 -7 l5.5 7 l5.5 -6 v13 Z")
  :bishop   => Costume("#8a56c2", "#eebf9a", "#f4ecdc", "M-9 -5 Q-13 -17 0 -26 Q13 -17 9 -5 Z")
  :wizard   => Costume("#3f66cc", "#f0d0b4", "#5b82e8", "M-16 -4 L-8 -9 L-4 -22 L-11 -26 L3 -26 L8 -9 L16 -4 Z")
  :duchess  => Costume("#2f9c95", "#96603e", "#f2a9cb", "M-11 -1 L-17 -25 L7 -8 Z M-17 -25 q-7 12 -4 26 q6 -10 4 -26")
  :knight   => Costume("#8792a3", "#e6b48c", "#b9c3d1", "M-12 7 V-3 A11.5 11.5 0 0 1 11 -4 H-4 V7 Z M-2 -13 l2 -9 l2 9 Z")
  :minstrel => Costume("#4e9a4a", "#c98f62", "#76c264", "M-13 -4 L-4 -16 L16 -5 Z M-4 -12 q-3 -12 -12 -12 q1 9 12 12")
  :jester   => Costume("#d8b32e", "#f3cba8", "#e0505e", "M-10 -4 Q-12 -12 -19 -8 Q-13 -25 0 -12 Q13 -25 19 -8 Q12 -12 10 -4 Z")
  :nanny    => Costume("#6f9fd0", "#a86f48", "#f4ecdc", "M-13 -2 q-4 -15 11 -15 q15 0 14 12 q-13 -3 -25 3")
}

fn Costume.new(robe: Str, skin: Str, hat_color: Str, hat: Str) -> Costume {
  Costume { robe, skin, hat_color, hat }
}

pub fn draw(pen: Pen, guest: Guest, seat: Seat, service: Service, serving: Int, seconds: F64) {
  facing = F64(seat.bowl.column - seat.guest.column)
  feet = origin(seat.guest.below())
  stool = origin(seat.bowl.below())
  at(pen, feet, () => {
    pen.scale(facing, 1)
    draw_body(pen, costume(guest), service)
    head = head_position(service, seconds + F64(Int(guest)))
    at(pen, head, () => draw_head(pen, costume(guest), service))
  })

  at(pen, stool, () => {
    stroke(pen, "#8a5c38", 3.5, "M-13 -11 H13 M-8 -11 l-3 9 M8 -11 l3 9")
    if service.is_lifted { pen.translate(-24.0 * facing, 0) }
    draw_bowl(pen, service.amount, serving, seconds)
  })

  at(pen, feet.toward(stool, 0.5), () => draw_place_card(pen, guest, service))
}

// A happy guest nods, and an unhappy one shakes their head.
fn head_position(service: Service, seconds: F64) -> Point {
  if service.is_spoiled() { return Point(1.5 * (seconds * 11.0).sin(), -39) }
  Point(0, -39.0 + (seconds * if service.is_perfect() { 7.0 } else { 1.3 }).sin())
}

fn draw_body(pen: Pen, costume: Costume, service: Service) {
  fill(pen, costume.robe, "M-15 -3 Q-15 -32 0 -32 Q13 -32 13 -3 Z")
  stroke(pen, "rgb(255 255 255 / 0.55)", 2, "M-14 -7 H12")
  stroke(pen, "rgb(0 0 0 / 0.22)", 6, "M-4 -24 Q-2 -16 10 -18")
  disc(pen, costume.skin, 12, -18, 3.2)

  is_flooded = service.on_slippers > 0
  for x in [-3.0, 12.0] {
    oval(pen, if is_flooded { soup } else { "#f4b6d2" }, x, -3.5, 8.5, 4)
    disc(pen, if is_flooded { brush.soup_shine } else { "white" }, x + 5.0, -7, 2.8)
  }
}

fn draw_head(pen: Pen, costume: Costume, service: Service) {
  disc(pen, costume.skin, 0, 0, 10.5)
  fill(pen, costume.hat_color, costume.hat)
  if service.is_perfect() {
    return stroke(pen, ink, 1.3, "M-3 0 q2 -3 4 0 M4 0 q2 -3 4 0 M0 4 q3.5 4 7 0")
  }

  disc(pen, ink, 0, -1, 1.4)
  disc(pen, ink, 6, -1, 1.4)
  if service.is_spoiled() {
    oval(pen, ink, 3, 5.5, 2.8, 3)
  } else {
    stroke(pen, ink, 1.3, "M1 5 h4")
  }
}

// A proper serving just fills the bowl's mouth.
fn draw_bowl(pen: Pen, amount: Int, serving: Int, seconds: F64) {
  fill(pen, parchment, "M-19 -29 Q-17 -13 -7 -12 H7 Q17 -13 19 -29 Z")
  oval(pen, "#b9a98c", 0, -29, 19, 4.5)
  if amount == 0 { return }

  spread = min(F64(amount) / F64(serving), 1.2).sqrt()
  oval(pen, soup, 0, -29, 17.0 * spread, 3.8 * spread)
  write(pen, ink, 12, "{amount}", 0, -17.5)
  brush.steam(pen, Point(0, -34), 9, seconds)
}

fn draw_place_card(pen: Pen, guest: Guest, service: Service) {
  (color, symbol) = if service.is_spoiled() {
    ("#ffab9e", " ✗")
  } else if service.is_perfect() {
    ("#b4e6a0", " ✓")
  } else {
    (parchment, "")
  }

  block(pen, color, -43, 10, 86, 18, radius: 4)
  write(pen, ink, 13, "{Int(guest) + 1} {guest.title}{symbol}", 0, 19.5)
}
