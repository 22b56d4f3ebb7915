aside {
  display: flex;
  flex-direction: column;
  gap: 4px;
  padding: 12px 14px;
  border-radius: 10px;
  background: var(--panel);
}

aside > :global([role="tablist"]) { flex: none }
h2 { margin: 0; font: 700 24px var(--font-heading); color: #f6e9cf }
p { margin: 0 }
.order b { color: var(--gold) }
.sheet { display: grid; grid-template-columns: minmax(0, 1fr); gap: 10px; align-content: start; margin: 0; padding: 6px 0 0 }

/* Beside the picture, the panel is as tall as that is, and scrolls by itself. */
@media (min-width: 1031px) {
  aside { contain: size }
  .sheet { overflow-y: auto; scrollbar-width: thin; scroll-padding-top: 22px; margin: 0 -14px; padding: 6px 14px 4px }
}

.outcome { display: grid; gap: 2px; margin-top: 4px; padding: 8px 12px; border-radius: 8px; background: #47202a }
.outcome strong { font: 700 18px var(--font-heading); color: var(--bad) }
.outcome.served { background: #203d2a }
.outcome.served strong { color: var(--good) }
.outcome button { margin: 6px 0 4px; background: var(--bad); color: #2b1015; font-weight: 700 }
.outcome.served button { background: var(--good); color: #14261a }

.following { display: flex; align-items: center; justify-content: space-between; padding: 4px 4px 4px 12px; border-radius: 8px; background: var(--well); color: var(--gold) }
.following button { background: #433a54 }
