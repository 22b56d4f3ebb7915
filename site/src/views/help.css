.help { width: min(820px, 100vw - 24px); max-width: none; background: var(--panel) }
h2 { margin: 0 0 12px; font: 700 24px var(--font-heading); color: #f6e9cf; outline: none }
p { margin: 0 0 12px; font-size: 15px }
b { color: var(--gold) }
.columns { --column-width: 230px }
