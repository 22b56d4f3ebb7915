// Help that's given a step at a time: a tip, then chalk marks, and then the whole answer.
import icons { Icon }
import widgets/dialog
import ../state/advice
import ../state/progress
import ../state/workshop

fn offer_plan() {
  if progress.has_chance() {
    detail = "This costs the star for these stairs. You can still earn a tick."
    if not await dialog.confirm("Chalk the plan?", detail: detail, accept: "Chalk it") { return }
    progress.give_up_chance()
  }

  advice.ask_for_chalk()
}

// This button takes the place of the one before it, so a double click could reach it by mistake.
fn offer_answer() {
  detail = "This gives away the answer, and pouring it earns no star."
  if await dialog.confirm("Send for the master plumber?", detail: detail, accept: "Build it") {
    advice.call_plumber()
  }
}

pub view Hints() {
  <section class="hints" aria-label="Hints" tabindex="-1">
    if advice.help != :nothing { <p><b>"The cook says: "</b> {workshop.supper.tip}</p> }
    match advice.help {
      :nothing => <button class="ghost small" on.click={advice.ask_for_tip()}>
        <Icon name={icons.chef_hat}/>"Ask the cook"
      </button>
      :tip => <button
        class="ghost small"
        disabled={workshop.is_locked}
        on.click={await offer_plan()}
      >
        <Icon name={icons.pencil}/>"Chalk a plan on the wall"
      </button>
      :chalk => <button
        class="ghost small"
        disabled={workshop.is_locked or advice.chalked_cells.is_empty()}
        on.click={await offer_answer()}
      >
        <Icon name={icons.wrench}/>"Have it built for me"
      </button>
    }
  </section>
}
