// The picture of the stairs.
import browser
import ../paint/backdrop
import ../paint/brush
import ../state/workshop

// The backdrop has a canvas to itself, since it's slow to draw and seldom changes.
fn paint_backdrop(canvas: HTMLCanvasElement) {
  pen = canvas.get_context("2d") else return
  var painted: Int? = none
  loop {
    if brush.fit_to_screen(pen) or painted != workshop.supper_index {
      backdrop.draw(pen, workshop.supper.solution)
      painted = workshop.supper_index
    }

    _ = await Window.next_frame()
  }
}

pub view Stage() {
  <div class="stage">
    <div class="layers">
      <canvas aria-hidden="true" on.mount={await paint_backdrop(element)}></canvas>
    </div>
  </div>
}
