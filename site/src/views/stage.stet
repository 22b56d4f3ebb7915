// The picture of the stairs.
import browser
import ../paint/backdrop
import ../paint/brush
import ../paint/scene
import ../rules/replay { Replay }
import ../state/playback
import ../state/workshop

live dry_stairs = Replay.dry(workshop.plumbing)

// The backdrop has a canvas to itself, since it's slow to draw and seldom changes.
fn paint_backdrop(canvas: HTMLCanvasElement) {
  pen = canvas.get_context("2d") else return
  var painted: Int? = none
  loop {
    if brush.fit_to_screen(pen) or painted != workshop.supper_index {
      backdrop.draw(pen, workshop.supper.solution)
      painted = workshop.supper_index
    }

    _ = await Window.next_frame()
  }
}

fn paint_scene(canvas: HTMLCanvasElement) {
  pen = canvas.get_context("2d") else return
  is_calm = Window.matches_media("(prefers-reduced-motion: reduce)")
  loop {
    now = await Window.next_frame()
    _ = brush.fit_to_screen(pen)
    paint_frame(pen, if is_calm { 0.0 } else { now / 1000.0 })
  }
}

fn paint_frame(pen: brush.Pen, seconds: F64) {
  if playback.phase != :dry and playback.replay is some(replay) {
    scene.draw(pen, replay, playback.time, seconds)
  } else {
    scene.draw(pen, @dry_stairs, 0, seconds)
  }
}

pub view Stage() {
  <div class="stage">
    <div class="layers">
      <canvas aria-hidden="true" on.mount={await paint_backdrop(element)}></canvas>
      <canvas
        id="wall"
        role="img"
        aria-label="The stairs"
        on.mount={await paint_scene(element)}
      ></canvas>
    </div>
  </div>
}
