/* On a small screen the picture scrolls sideways, so that its cells stay big enough to tap. */
.stage { overflow-x: auto; border-radius: 10px; box-shadow: 0 0 0 1px var(--border) }
.layers { position: relative; min-width: 640px; aspect-ratio: 1050 / 760 }
canvas { position: absolute; inset: 0; width: 100%; height: 100% }
#wall { cursor: pointer; touch-action: pinch-zoom }
