.hints { display: grid; justify-items: start; gap: 6px }
p { margin: 0; padding-left: 10px; border-left: 2px solid var(--gold); color: #e3d6bd }
b { color: var(--gold) }
