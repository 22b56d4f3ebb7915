/* A swipe on the wall is a drag, unless it's needed for scrolling. Two fingers always zoom. */
.wall-area { touch-action: pinch-zoom }
.cramped { touch-action: manipulation }

/* stage.css only enlarges the stairs up to this width. */
@media (max-width: 700px) {
  .enlarged { touch-action: manipulation }
}

/* A tapped tip goes above its element, clear of the finger, and never takes a press. */
:global(#tapped-tip) { padding: 4px 8px; white-space: nowrap; pointer-events: none }
