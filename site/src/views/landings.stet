// The buttons that go from one staircase to another.
import ../rules/castle { SupperIndex, supper_count, suppers }
import ../rules/logbook { Standing }
import ../state/hand
import ../state/progress
import ../state/review
import ../state/workshop

pub fn go_to(index: SupperIndex) {
  if index == workshop.supper_index { return }
  workshop.open(index)
  hand.empty()
  review.open(:plumb)
}

table award(standing: Standing) -> (Str, Str) {
  :served_first_time => ("★", ", served on the first pour")
  :served            => ("✓", ", served")
  else               => ("", "")
}

pub view Landings() {
  <nav aria-label="Staircases">
    for index in 0..supper_count {
      (symbol, remark) = award(progress.shown_standings[index])
      label = "{suppers[index].name} Stairs{remark}"
      <button
        aria-label="{index + 1}. {label}"
        aria-current={index == workshop.supper_index}
        data-tip={label}
        on.click={go_to(SupperIndex(index))}
      >
        "{index + 1}"
        if symbol != "" { <span>{symbol}</span> }
      </button>
    }
  </nav>
}
