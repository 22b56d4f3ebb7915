.stage { overflow-x: auto; border-radius: 10px; box-shadow: 0 0 0 1px var(--border) }
.layers { position: relative; aspect-ratio: 1050 / 760 }
canvas { position: absolute; inset: 0; width: 100%; height: 100% }
#wall { cursor: pointer; outline-offset: -2px }
.enlarge { display: none }

/* On a phone the picture can be made big enough to tap easily. */
@media (max-width: 700px) {
  .enlarge { display: flex; background: var(--well) }
  .enlarged .layers { width: 720px }
}
