/* A tapped tip goes above its element, clear of the finger, and never takes a press. */
:global(#tapped-tip) { padding: 4px 8px; white-space: nowrap; pointer-events: none }
