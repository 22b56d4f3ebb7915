.controls { display: flex; flex-wrap: wrap; align-items: center; gap: 8px }

/* This fits its longest label, so that the slider and its notches stay put when that changes. */
.primary { min-width: 136px; min-height: 40px; font-size: 16px; font-weight: 700 }
.timeline { display: flex; flex: 1 1 200px; align-items: center; gap: 6px; padding-left: 6px }
.slider { position: relative; flex: 1; min-width: 0 }
.slider input { display: block; width: 100% }
.clock { width: 3.2em; text-align: right; font-variant-numeric: tabular-nums }
.steps { display: flex; gap: 4px }

/* The notches hang clear of the slider, so they never catch a drag. Its thumb is 16px wide. */
.notches { position: absolute; top: 100%; inset-inline: 8px }

/* Each reaches back no more than halfway to the one before, so the pointer finds the nearer. */
.notch {
  --reach: min(6px, var(--gap) / 2);
  position: absolute;
  left: calc(var(--at) - var(--reach));
  width: calc(var(--reach) + 6px);
  height: 12px;
}

.notch::before { content: ""; position: absolute; right: 5px; width: 2px; height: 8px; background: #f6e9cf; pointer-events: none }
.unhappy::before { right: 1px; z-index: 1; width: 10px; height: 10px; background: #ff4d4d; clip-path: polygon(50% 0, 100% 100%, 0 100%) }

.ledger { margin: 0; text-align: center; color: var(--muted-foreground) }
.ledger span { margin-right: 0.5em; white-space: nowrap }
.ledger b {
  display: inline-block;
  min-width: 1.7em;
  text-align: right;
  font-size: 17px;
  font-variant-numeric: tabular-nums;
  color: var(--soup);
}

@media (max-width: 700px) {
  .controls { justify-content: space-between; gap: 4px }
  .timeline { flex-basis: 100%; margin-bottom: 10px }
  .ledger { display: flex; justify-content: space-between; font-size: 13px }
  .ledger span { margin: 0 }
  .ledger b { display: block; text-align: center }
}

/* A finger is wide, so the slider's thumb keeps further from the notches. */
@media (any-pointer: coarse) {
  .slider input { height: 40px }
}
