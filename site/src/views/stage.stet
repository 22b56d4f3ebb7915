// The picture of the stairs.
import browser
import ../paint/backdrop
import ../paint/brush
import ../paint/layout { Point }
import ../paint/marks
import ../paint/scene
import ../rules/grid { Cell }
import ../rules/replay { Replay }
import ../rules/routes
import ../state/advice
import ../state/hand
import ../state/keys
import ../state/playback
import ../state/review
import ../state/workshop

live dry_stairs = Replay.dry(hand.preview)
live hops = routes.hops(hand.preview)

// The backdrop has a canvas to itself, since it's slow to draw and seldom changes.
fn paint_backdrop(canvas: HTMLCanvasElement) {
  pen = canvas.get_context("2d") else return
  var painted: Int? = none
  loop {
    if brush.fit_to_screen(pen) or painted != workshop.supper_index {
      backdrop.draw(pen, workshop.supper.solution)
      painted = workshop.supper_index
    }

    _ = await Window.next_frame()
  }
}

fn paint_scene(canvas: HTMLCanvasElement) {
  pen = canvas.get_context("2d") else return
  is_calm = Window.matches_media("(prefers-reduced-motion: reduce)")
  loop {
    now = await Window.next_frame()
    _ = brush.fit_to_screen(pen)
    paint_frame(pen, if is_calm { 0.0 } else { now / 1000.0 })
  }
}

fn paint_frame(pen: brush.Pen, seconds: F64) {
  pen.clear_rect(0, 0, layout.width, layout.height)
  if playback.phase != :dry and playback.replay is some(replay) {
    scene.draw(pen, replay, playback.time, seconds)
  } else {
    marks.draw_routes(pen, hand.preview, @hops)
    scene.draw(pen, @dry_stairs, 0, seconds)
    for (cell, part) in advice.chalk_marks { marks.draw_chalk(pen, hand.preview, cell, part) }
  }

  paint_hand(pen)
}

fn paint_hand(pen: brush.Pen) {
  if hand.selected is some(cell) and hand.preview.parts.has(cell) {
    marks.draw_frame(pen, "#f0c35a", cell, cell)
  }

  cursor = hand.cursor else return
  if workshop.is_locked { return }
  match hand.tool {
    :eraser => marks.draw_frame(pen, "#ff7a6b", hand.drag?.from else cursor, cursor)
    :part(kind) => {
      marks.draw_frame(pen, "rgb(255 255 255 / 0.35)", cursor, cursor)
      if hand.drag is none and hand.preview.is_free(cursor) and hand.preview.spare(kind) != 0 {
        marks.draw_ghost(pen, hand.preview, cursor, hand.new_part(kind))
      }
    }
  }
}

fn cell_under(event: PointerEvent) -> Cell {
  layout.cell_at(Point(event.x, event.y) * (layout.width / event.width))
}

// A second finger means a pinch, so it calls off what the first had begun.
fn press(event: PointerEvent) {
  if event.button != 0 { return }
  if hand.drag is none { hand.press(cell_under(event)) } else { hand.cancel_drag() }
}

// Working on the wall brings the tools back, in place of the charts.
fn release() {
  if hand.drag is none { return }
  hand.release()
  review.open(:plumb)
}

pub view Stage() {
  <div class="stage">
    <div class="layers">
      <canvas id="backdrop" aria-hidden="true" on.mount={await paint_backdrop(element)}></canvas>
      <canvas
        id="wall"
        role="application"
        tabindex="0"
        aria-label="The stairs. The arrow keys move, and Enter hangs or picks a part."
        on.mount={await paint_scene(element)}
        on.pointerdown={press(event)}
        on.pointermove={hand.point_at(cell_under(event))}
        on.pointerup={release()}
        on.pointercancel={hand.cancel_drag()}
        on.pointerleave={hand.point_at(none)}
        on.keydown={keys.press_on_wall(event)}
        on.keyup={if event.key == "Enter" { release() }}
        on.blur={hand.cancel_drag()}
      ></canvas>
      <p id="cursor" class="sr-only" aria-live="polite">
        if hand.cursor is some(cell) and cell.is_on_wall() {
          "Column {cell.column + 1}, row {cell.row + 1}: {workshop.plumbing.describe(cell)}"
        }
      </p>
    </div>
  </div>
}
