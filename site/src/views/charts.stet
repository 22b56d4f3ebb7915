// The level charts of the latest pour.
import ../rules/guests
import ../rules/part_charts { PartChart }
import ../rules/timing { ticks_per_second }
import ../state/hand
import ../state/playback
import ../state/review

const chart_width = 240.0
const chart_height = 24.0

pub view BowlCharts() {
  if playback.last_pour is not none { <Order/> }
  <ChartList>
    for chart in review.bowl_charts {
      <li>
        <button
          class="plain chart {chart.tone.name}-tone"
          title="Follow the {guests.title(chart.guest)}"
          on.click={review.follow(chart.guest)}
        >
          <b>{chart.name}</b>
          <Plot levels={chart.levels} dashed_level={chart.serving} spills={chart.spills}/>
          <small>{chart.note}</small>
        </button>
      </li>
    }
  </ChartList>
}

view Order() {
  <div class="turns">
    <b id="turns-title">"Order served"</b>
    if review.order.is_empty() {
      <p class="muted">"Nobody has any soup."</p>
    } else {
      <ol aria-labelledby="turns-title">
        for turn in review.order { <li class="turn">{turn.label()}</li> }
      </ol>
    }
  </div>
}

pub view PartCharts() {
  if review.trail is some(trail) and trail.routes is not none {
    who = guests.title(trail.guest)
    <p class="routes">
      if trail.is_cut_off() {
        "No route leads to the {who}'s bowl."
      } else {
        "The {who}'s bowl is empty, so the routes to it are included."
      }
    </p>
  }
  <ChartList>
    if review.part_charts.is_empty() {
      <li class="muted">
        if playback.followed is none {
          "No cups or ladles were fitted."
        } else {
          "No cups or ladles are on this trail."
        }
      </li>
    }
    for chart in review.part_charts {
      <li>
        <button
          class="plain chart"
          class.bad-tone={chart.is_marked}
          on.click={review.inspect(chart.cell)}
          on.pointerenter={hand.point_at(chart.cell)}
          on.pointerleave={hand.point_at(none)}
        >
          <PartRow name={chart.name} chart={chart}/>
        </button>
      </li>
    }
  </ChartList>
}

view ChartList(children: view()) {
  if playback.last_pour is none {
    <p class="muted">"Pour the soup, and the levels will be charted here."</p>
  } else {
    <p class="key">
      if playback.phase == :dry { <span>"Last pour:"</span> }
      <span class="key-level">"level"</span>
      if review.sheet == :bowls {
        <span class="key-dashed">"a serving"</span>
        <span class="key-spill">"on slippers"</span>
      } else {
        <span class="key-dashed">"bend or counterweight"</span>
      }
    </p>
    <div>
      <Scale/>
      <ul>children()</ul>
    </div>
  }
}

view Scale() {
  <div class="scale" aria-hidden="true">
    for second in scale_seconds(playback.last_tick) {
      left = across(second * ticks_per_second, playback.last_tick)
      <span style.left="{100.0 * left / chart_width}%">"{second} s"</span>
    }
  </div>
}

// A longer pour has wider steps, so that there are at most seven labels.
fn scale_seconds(last_tick: Int) -> List<Int> {
  seconds = last_tick / ticks_per_second
  step = 5 * (1 + seconds / 35)
  List.filled_by(1 + seconds / step, index => index * step)
}

expect scale_seconds(374) == [0, 5, 10, 15, 20] and scale_seconds(525) == [0, 10, 20, 30]

// The picked part's chart, to look at while adjusting it.
pub view PickedChart() {
  if review.picked_chart is some(picked) {
    <div class="chart" class.bad-tone={picked.is_marked}>
      <PartRow name="Last pour" chart={picked}/>
    </div>
  }
}

view PartRow(name: Str, chart: PartChart) {
  <b>{name}</b>
  <Plot levels={chart.levels} dashed_level={chart.setting}/>
  if chart.share is some(share) { <span class="share">{share}</span> }
  <small>{chart.note}</small>
  <span class="account">{chart.account}</span>
}

view Plot(levels: [Int], dashed_level: Int, spills: [Int] = []) {
  live top = max(dashed_level, max(levels.max() else 0, spills.last() else 0))

  <svg viewBox="0 0 {chart_width} {chart_height}" preserveAspectRatio="none" aria-hidden="true">
    <path class="level" d={area(levels, @top, playback.last_tick)}/>
    <path class="spill" d={area(spills, @top, playback.last_tick)}/>
    <path class="dashed" d="M0 {depth(dashed_level, @top)} H{chart_width}"/>
    <path class="now" d="M{across(playback.tick, playback.last_tick)} 0 V{chart_height}"/>
  </svg>
}

// The outline of the area under a line that steps from level to level.
fn area(levels: [Int], top: Int, last_tick: Int) -> Text {
  var outline = "M0 {chart_height}", previous = 0
  for tick, level in levels {
    if level != previous {
      outline.add(" H{across(tick, last_tick)} V{depth(level, top)}")
    }

    previous = level
  }

  outline + " H{across(levels.size, last_tick)} V{chart_height} Z"
}

fn across(tick: Int, last_tick: Int) -> F64 {
  (chart_width * F64(tick) / F64(last_tick + 1)).round_to(1)
}

fn depth(level: Int, top: Int) -> F64 {
  (chart_height - (chart_height - 4.0) * F64(level) / F64(top)).round_to(1)
}

expect area([0, 1, 2, 2, 0], 2, 11) == "M0 24 H20 V14 H40 V4 H80 V24 H100 V24 Z"
