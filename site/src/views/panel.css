aside {
  display: flex;
  flex-direction: column;
  gap: 4px;
  padding: 12px 14px;
  border-radius: 10px;
  background: var(--panel);
}

h2 { margin: 0; font-size: 22px; color: #f6e9cf }
p { margin: 0 }
.order b { color: var(--gold) }
.sheet { display: grid; grid-template-columns: minmax(0, 1fr); gap: 10px; align-content: start; margin: 0; padding: 6px 0 0 }

/* Beside the picture, the panel is as tall as that is, and scrolls by itself. */
@media (min-width: 1031px) {
  aside { contain: size }
  .sheet { overflow-y: auto; scrollbar-width: thin; margin: 0 -14px; padding: 6px 14px 4px }
}
