.tools { display: grid; grid-template-columns: repeat(4, 1fr); gap: 5px }

.tools button {
  display: grid;
  justify-items: center;
  gap: 0;
  height: auto;
  padding: 6px 0;
  border: 2px solid transparent;
  background: var(--well);
  color: var(--foreground);
  font-size: 12px;
  white-space: nowrap;
}

.tools button[aria-pressed="true"] { border-color: var(--soup) }
.tools canvas { width: 56px }
.tools small { color: var(--gold); font-size: 12px }
.changes { display: flex; flex-wrap: wrap; justify-content: space-between }
.changes button[aria-pressed="true"] { box-shadow: inset 0 0 0 2px var(--soup) }
