// The panel beside the picture.
import browser
import widgets/tabs
import ../rules/castle { SupperIndex, suppers }
import ../rules/guests
import ../state/playback
import ../state/progress
import ../state/review { Sheet }
import ../state/workshop
import ./charts { BowlCharts, PartCharts }
import ./hints { Hints }
import ./inspector { Inspector }
import ./landings
import ./toolbox { Toolbox }

// This scrolls the list alone, where `scroll_into_view` would move the page too.
fn show_first_mark() {
  list = document.query_selector(".sheet") else return
  chart = list.query_selector("li > .bad-tone") else return
  scale = list.query_selector(".scale") else return
  (outer, inner) = (list.get_bounding_client_rect(), chart.get_bounding_client_rect())
  if inner.top < scale.get_bounding_client_rect().bottom or inner.bottom > outer.bottom {
    list.scroll_by(top: inner.top - outer.top - (outer.height - inner.height) / 2.0)
  }
}

pub view Panel() {
  // The sheets share a scroll bar, and one shouldn't open where another's mark was.
  task start_at_top {
    restart on review.sheet, playback.followed

    if document.query_selector(".sheet") is some(sheet) { sheet.scroll_top = 0 }
  }

  task follow_verdict {
    run while playback.has_finished
    restart on review.sheet, playback.followed

    await next_draw()
    show_first_mark()
  }

  <aside>
    <h2>"The {workshop.supper.name} Stairs"</h2>
    <p class="order">
      <b>"{workshop.plumbing.staircase.serving} spoonfuls each"</b>
      ", in order, and keep slippers dry."
    </p>
    <div role="status">
      if playback.has_finished { <Outcome/> }
    </div>
    <div aria-live="polite" tabindex="-1">
      if playback.followed is some(guest) {
        <p class="following">
          <b>"Following the {guests.title(guest)}"</b>
          <button class="small" on.click={playback.let_go()}>"Let go"</button>
        </p>
      }
    </div>
    <tabs.Tabs
      id="sheets"
      aria-label="Panel"
      items={Sheet.all}
      selected={review.sheet}
      on.select={review.open(value)}
    >
      view label(sheet) { {sheet.title} }
    </tabs.Tabs>
    <tabs.Panel id="sheets" class="sheet">
      match review.sheet {
        :plumb => {
          <p>{workshop.supper.story}</p>
          <Toolbox/>
          <Inspector/>
          <Hints/>
          if progress.has_chance() {
            <p class="muted">"One chance for a ★: get the first pour right."</p>
          }
        }
        :parts => <PartCharts/>
        :bowls => <BowlCharts/>
      }
    </tabs.Panel>
  </aside>
}

// An outcome stays up after the mop, so the controls under it don't jump at the first change.
live tense = if playback.phase == :dry { "Last pour: " } else { "" }

view Outcome() {
  if playback.ends_well {
    <Congratulations/>
  } else {
    <div class="outcome">
      <strong>"{@tense}{review.happy_guests} of 9 guests happy"</strong>
      <p>{review.complaint else ""}</p>
      if review.first_unhappy is some(guest) {
        <button class="small" on.click={review.follow(guest)}>
          "Follow the {guests.title(guest)}"
        </button>
      }
    </div>
  }
}

view Congratulations() {
  live standing = progress.shown_standings[workshop.supper_index]
  live hungry = progress.shown_standings.find_where(standing => not standing.is_served())

  <div class="outcome served">
    <strong>"{@tense}Supper is served!"</strong>
    <p>"Nine equal servings, in order, and not a damp slipper."</p>
    if @standing == :served_first_time { <p>"★ Your first pour here was perfect."</p> }
    if @hungry is some(first_hungry) {
      next = SupperIndex.of(workshop.supper_index + 1) else SupperIndex(first_hungry)
      <button on.click={landings.go_to(next)}>"On to the {suppers[next].name} Stairs"</button>
    } else {
      <p>"That's all nine staircases. Arise, Royal Plumber of Soup!"</p>
    }
  </div>
}
