// The box of parts, and the buttons that take changes back.
import browser
import icons { Icon }
import widgets/dialog
import ../paint/fittings
import ../rules/grid { Cell }
import ../rules/parts { Kind, Part }
import ../state/hand
import ../state/workshop

table sample(kind: Kind) -> Part {
  :cup    => :cup(10)
  :ladle  => :ladle(3, :right)
  :gutter => :gutter(:right)
  :leaky  => :leaky(:right)
}

// Gutters hang higher and further right in their cells than vessels do.
fn paint_sample(canvas: HTMLCanvasElement, kind: Kind) {
  pen = canvas.get_context("2d") else return
  part = sample(kind)
  (x, y) = if part.slope() is none { (66, -26) } else { (42, 10) }
  pen.set_transform(2, 0, 0, 2, x, y)
  fittings.draw_empty(pen, workshop.plumbing, Cell(0, 0), part)
}

fn offer_fresh_start() {
  if workshop.plumbing == workshop.supper.as_found() { return }
  detail = "This puts the plumbing back as you found it. You can undo that until you reload or leave these stairs."
  if await dialog.confirm(
    "Start over?",
    detail: detail,
    accept: "Put it back",
    is_destructive: true,
  ) {
    workshop.start_over()
  }
}

pub view Toolbox() {
  <div class="tools" role="group" aria-label="Tools">
    for kind in Kind.all {
      <button
        aria-label={kind.title}
        aria-describedby="spare-{kind.name}"
        aria-pressed={hand.tool == :part(kind)}
        disabled={workshop.plumbing.staircase.stock.limit(kind) == 0}
        on.click={hand.take_tool(:part(kind))}
      >
        <canvas
          width="128"
          height="84"
          aria-hidden="true"
          on.mount={paint_sample(element, kind)}
        ></canvas>
        <span>{kind.title}</span>
        <small id="spare-{kind.name}">
          if workshop.plumbing.spare(kind) is some(spare) { "{spare} left" } else { "plenty" }
        </small>
      </button>
    }
  </div>
  <div class="changes">
    <button
      class="ghost small"
      aria-pressed={hand.tool == :eraser}
      on.click={hand.take_tool(:eraser)}
    >
      <Icon name={icons.eraser}/>"Erase"
    </button>
    <button
      class="ghost small"
      disabled={workshop.is_locked or not workshop.history.can_undo()}
      on.click={workshop.undo_change()}
    >
      <Icon name={icons.undo_2}/>"Undo"
    </button>
    <button
      class="ghost small"
      disabled={workshop.is_locked or not workshop.history.can_redo()}
      on.click={workshop.redo_change()}
    >
      <Icon name={icons.redo_2}/>"Redo"
    </button>
    <button class="ghost small" disabled={workshop.is_locked} on.click={await offer_fresh_start()}>
      "Start over"
    </button>
  </div>
}
