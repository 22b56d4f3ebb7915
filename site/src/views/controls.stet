// The bar under the picture, which starts a pour, winds it, and accounts for the soup.
import browser
import icons { Icon }
import ../rules/notches { Step }
import ../rules/timing { in_seconds }
import ../state/playback { Speed }
import ../state/pouring
import ../state/timeline
import ./gestures

pub view Controls() {
  live is_dry = playback.phase == :dry
  live clock = in_seconds(playback.shown_tick)

  <div class="controls">
    <button
      class="primary"
      on.mount={gestures.keep_in_reach(element)}
      on.click={pouring.pour_or_pause()}
    >
      match playback.phase {
        :dry => { <Icon name={icons.flame}/> "Pour" }
        :pouring => { <Icon name={icons.pause}/> "Pause" }
        :paused => { <Icon name={icons.play}/> "Go on" }
        :over => { <Icon name={icons.flame}/> "Pour again" }
      }
    </button>
    <button disabled={@is_dry} on.click={playback.mop_up()}>
      <Icon name={icons.brush_cleaning}/>"Mop up"
    </button>
    <div class="timeline">
      <div class="slider">
        <input
          type="range"
          aria-label="Time"
          aria-valuetext={@clock}
          min="0"
          max={playback.last_tick}
          disabled={@is_dry}
          value={playback.shown_tick}
          on.input={playback.wind_to(value)}
        />
        <Notches/>
      </div>
      <span class="clock">{@clock}</span>
    </div>
    <div class="steps">
      <StepButton step={:previous} label="Previous serving" keys="," icon={icons.step_back}/>
      <StepButton step={:next} label="Next serving" keys="." icon={icons.step_forward}/>
    </div>
    <button
      class="ghost"
      disabled={@is_dry or playback.phase == :over}
      on.click={playback.wind_to(playback.last_tick)}
    >
      <Icon name={icons.skip_forward}/>"Skip to end"
    </button>
    <div class="segmented" role="group" aria-label="Speed">
      for speed in Speed.all {
        <button aria-pressed={speed == playback.speed} on.click={playback.set_speed(speed)}>
          {speed.label}
        </button>
      }
    </div>
  </div>
}

view StepButton(step: Step, label: Str, keys: Str, icon: icons.Drawing) {
  <button
    class="icon small"
    aria-label={label}
    data-tip={label}
    data-tip-keys={keys}
    disabled={not timeline.can_take(step)}
    on.click={timeline.take_step(step)}
  >
    <Icon name={icon}/>
  </button>
}

view Notches() {
  <div class="notches">
    for index, notch in timeline.shown_notches {
      gap = notch.tick - (timeline.shown_notches.get(index - 1)?.tick else 0)
      <gestures.Tipped
        id="notch-{notch.tick}"
        tip={notch.label()}
        class="notch"
        class.unhappy={notch.is_unhappy}
        role="img"
        aria-label={notch.label()}
        style.--at="{percent(notch.tick)}%"
        style.--gap="{percent(gap)}%"
      />
    }
  </div>
}

fn percent(ticks: Int) -> F64 { 100.0 * F64(ticks) / F64(playback.last_tick) }

pub view Ledger() {
  live ledger = playback.ledger

  <p class="ledger">
    <span><b>"{@ledger.boiled_over}"</b> " boiled over"</span>
    " = "
    <span><b>"{@ledger.in_vessels}"</b> " in vessels"</span>
    " + "
    <span><b>"{@ledger.on_its_way}"</b> " on the way"</span>
    " + "
    <span><b>"{@ledger.spilled}"</b> " spilled"</span>
  </p>
}
