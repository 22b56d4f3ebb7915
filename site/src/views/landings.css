nav { display: flex; flex: 1 1 340px; gap: 5px }

/* Each button is a small bowl. */
button {
  position: relative;
  flex: 0 1 42px;
  min-width: 0;
  padding: 0;
  border-radius: 3px 3px 18px 18px;
  background: var(--well);
  font-weight: 700;
}

button[aria-current="true"] { background: #f6e9cf; color: #241a22; box-shadow: inset 0 4px var(--soup) }

span {
  position: absolute;
  top: -5px;
  right: -4px;
  width: 16px;
  border-radius: 50%;
  background: var(--gold);
  color: #241a22;
  font-size: 11px;
  line-height: 16px;
}
