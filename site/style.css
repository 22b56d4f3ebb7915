@import "stet/look";

@palette { color: #ff8f1f; gray: warm }

:root {
  --font-heading: "Iowan Old Style", "Palatino Linotype", Palatino, Georgia, serif;
  --font-size: 14px;
  --soup: #ff8f1f;
  --gold: #f0c35a;
  --panel: #1f1a26;
  --good: #b4e6a0;
  --bad: #ffab9e;
  --well: #2b2536;
}

html, body { background: #141019 }

/* The picture is as large as will fit beside the panel, and between the bars above and below. */
.castle {
  display: grid;
  grid-template-columns: minmax(0, max(640px, (100dvh - 146px) * 1050 / 760)) 350px;
  justify-content: center;
  gap: 8px 12px;
  padding: 8px 12px;
  background: none;
}

.castle > header { grid-column: 1 / -1; display: flex; flex-wrap: wrap; align-items: center; gap: 6px 24px }
.castle > main { display: grid; grid-template-columns: minmax(0, 1fr); gap: 8px; align-content: start }
.extras { display: flex; gap: 4px }

h1 { margin: 0; font-size: 26px; color: #f6e9cf }
h1 em { color: var(--soup) }

@media (max-width: 1030px) {
  .castle { grid-template-columns: minmax(0, 1fr) }
}

@media (max-width: 700px) {
  h1 { flex: 1; font-size: 20px; line-height: 1 }
  .castle > header { column-gap: 8px }
  .castle > header > nav { order: 1 }
}
