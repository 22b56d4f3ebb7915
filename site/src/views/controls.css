.controls { display: flex; flex-wrap: wrap; align-items: center; gap: 8px }
.primary { min-width: 128px; min-height: 40px; font-size: 16px; font-weight: 700 }
.timeline { display: flex; flex: 1 1 200px; align-items: center; gap: 6px; padding-left: 6px }
.timeline input { flex: 1; min-width: 0 }
.clock { width: 3.2em; text-align: right; font-variant-numeric: tabular-nums }

.ledger { margin: 0; text-align: center; color: var(--muted-foreground) }
.ledger span { margin-right: 0.5em; white-space: nowrap }
.ledger b {
  display: inline-block;
  min-width: 1.7em;
  text-align: right;
  font-size: 17px;
  font-variant-numeric: tabular-nums;
  color: var(--soup);
}

@media (max-width: 700px) {
  .controls { justify-content: space-between; gap: 4px }
  .timeline, .ghost { order: 1 }
  .ledger { display: flex; justify-content: space-between; font-size: 13px }
  .ledger span { margin: 0 }
  .ledger b { display: block; text-align: center }
}
