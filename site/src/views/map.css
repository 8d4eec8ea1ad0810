.frame {
  position: relative;
  display: grid;
  aspect-ratio: 4 / 3;
  overflow: hidden;
  border-radius: 3px;
  background: light-dark(#dfe6dc, #222a2c);
  box-shadow: 0 0 0 1px #3d4448, 0 10px 28px -12px rgb(40 30 10 / 0.55);
}

.waiting { display: flex; gap: 0.6rem; align-items: center; place-self: center }

#map { position: relative; overflow: clip; cursor: crosshair; touch-action: none; user-select: none }
.frame:has(#map:focus-visible) { outline: 3px solid var(--ring); outline-offset: 2px }
#map.with-dropper { cursor: cell }
.sheet, .night, canvas, .sheet :global(svg) { position: absolute; inset: 0; width: 100%; height: 100%; pointer-events: none }
#relief { animation: appear 0.5s }
.night { background: #070d1c; opacity: 0; transition: opacity 0.9s }
.night.fallen { opacity: 0.76 }

/* In a column, the zoom buttons stay over the sea. labels/obstacles.stet has its size. */
.zoom { display: contents }
.zoom > :global(*) { flex-direction: column; transform-origin: bottom right }

@media (max-width: 560px) { .zoom > :global(*) { scale: 0.75 } }

@keyframes appear { from { opacity: 0 } }
