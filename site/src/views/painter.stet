// Keeps the two canvases up to date with the page's state.
import browser
import ../paint/backdrop
import ../paint/brush
import ../paint/confetti
import ../paint/layout
import ../paint/overlays
import ../paint/scene
import ../rules/replay { Replay }
import ../rules/routes
import ../state/advice
import ../state/hand
import ../state/playback
import ../state/review
import ../state/workshop

const cursor_color = "rgb(255 255 255 / 0.35)"

live dry_stairs = Replay.dry(hand.preview)
live hops = routes.hops(hand.preview)

// A finished pour makes way for a drag, which will mop it up if it's kept.
live shows_pour =
  workshop.is_locked or (playback.phase == :over and hand.preview == workshop.plumbing)

// The backdrop has a canvas to itself, since it's slow to draw and seldom changes.
pub fn paint_backdrop(canvas: HTMLCanvasElement) {
  pen = canvas.get_context("2d") else return
  var painted: Int? = none
  loop {
    if brush.fit_to_screen(pen) or painted != workshop.supper_index {
      backdrop.draw(pen, workshop.supper.solution, workshop.supper_index)
      painted = workshop.supper_index
    }

    _ = await Window.next_frame()
  }
}

pub fn paint_scene(canvas: HTMLCanvasElement) {
  pen = canvas.get_context("2d") else return
  is_calm = Window.matches_media("(prefers-reduced-motion: reduce)")
  var served_at = 0.0
  loop {
    now = await Window.next_frame()
    _ = brush.fit_to_screen(pen)
    paint_frame(pen, if is_calm { 0.0 } else { now / 1000.0 })
    if playback.is_served and not is_calm {
      confetti.draw(pen, (now - served_at) / 1000.0)
    } else {
      served_at = now
    }
  }
}

// Tags and chalked numbers are drawn last, so that no overlay runs through them.
fn paint_frame(pen: brush.Pen, seconds: F64) {
  pen.clear_rect(0, 0, layout.width, layout.height)
  if @shows_pour and playback.last_pour is some(last_pour) {
    replay = last_pour.replay
    if review.trail is some(trail) { overlays.draw_trail(pen, replay.plumbing, trail) }
    scene.draw(pen, replay, playback.time, seconds, trail: review.trail)
    paint_hand(pen)
    scene.draw_tags(pen, replay.plumbing)
  } else {
    overlays.draw_routes(pen, hand.preview, @hops)
    scene.draw(pen, @dry_stairs, 0, seconds)
    paint_chalk(pen)
    paint_hand(pen)
    scene.draw_tags(pen, hand.preview)
    paint_numbers(pen)
  }
}

fn paint_chalk(pen: brush.Pen) {
  for cell in advice.chalked_cells {
    match workshop.supper.solution.part_at(cell) {
      some(part) => overlays.draw_chalk(pen, hand.preview, cell, part)
      none => overlays.cross_out(pen, cell)
    }
  }
}

fn paint_numbers(pen: brush.Pen) {
  for cell in advice.chalked_cells {
    if workshop.supper.wanted_setting(cell) is some(setting) {
      overlays.draw_number(pen, cell, setting)
    }
  }
}

fn paint_hand(pen: brush.Pen) {
  if hand.selected is some(cell) and hand.preview.parts.has(cell) {
    overlays.draw_frame(pen, "#f0c35a", cell, cell)
  }

  cursor = hand.cursor else return

  // Nothing can be hung in a pour, but the keyboard still has to find its way to a guest.
  if workshop.is_locked {
    return overlays.draw_frame(pen, cursor_color, cursor, cursor)
  }

  match hand.tool {
    :eraser => overlays.draw_frame(pen, "#ff7a6b", hand.drag?.from else cursor, cursor)
    :part(kind) => {
      overlays.draw_frame(pen, cursor_color, cursor, cursor)
      if hand.drag is none and hand.preview.is_free(cursor) and hand.preview.spare(kind) != 0 {
        overlays.draw_ghost(pen, hand.preview, cursor, hand.new_part(kind))
      }
    }
  }
}
