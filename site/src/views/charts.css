p { margin: 0 }
ul { display: grid; gap: 8px; margin: 0; padding: 0; list-style: none }
li { margin: 0 }

.chart {
  display: grid;
  grid-template-columns: 74px minmax(0, 1fr);
  align-items: center;
  gap: 2px 4px;
  width: 100%;
  height: auto;
  padding: 0;
  font-size: 13px;
  line-height: 1.25;
  text-align: left;
  white-space: normal;
}

button.chart:hover b { text-decoration: underline }
small, .account, .share { grid-column: 2; font-size: 12px; color: var(--muted-foreground) }
.account { font-size: 11px }
.share, .routes { color: var(--gold) }
.good-tone :is(b, small) { color: var(--good) }
.bad-tone :is(b, small) { color: var(--bad) }

svg { width: 100%; height: 26px; border-radius: 3px; background: #141019 }
.level { fill: var(--soup) }
.spill { fill: #e8386f; opacity: 0.75 }
.dashed { stroke: #f6e9cf; stroke-width: 0.7; stroke-dasharray: 3 3 }
.now { stroke: #bfe6ff; stroke-width: 1.5; vector-effect: non-scaling-stroke }

/* The scale lines up with the pictures, and stays in view while they scroll under it. */
.scale { position: sticky; top: -6px; height: 22px; border-left: 78px solid transparent; background: var(--panel) }
.scale span { position: absolute; top: 2px; translate: -50%; font-size: 11px; line-height: 14px; white-space: nowrap; color: var(--muted-foreground) }
.scale span::after { content: ""; position: absolute; top: 100%; left: 50%; height: 4px; border-left: 1px solid }

.key { display: flex; justify-content: end; gap: 12px; font-size: 12px; color: var(--muted-foreground) }
.key-level::before { content: "■ "; color: var(--soup) }
.key-dashed::before { content: "- - "; color: #f6e9cf }
.key-spill::before { content: "■ "; color: #e8386f }

.turns { display: grid; gap: 4px; font-size: 13px; line-height: 22px }
.turns ol { display: flex; flex-wrap: wrap; gap: 4px; margin: 0; padding: 0; list-style: none }
.turn { padding: 0 8px; border-radius: 4px; background: #f6e9cf; color: #241a22; font-weight: 700 }
