text { dominant-baseline: central; paint-order: stroke; stroke-linejoin: round }

.contour { fill: #6b4220; stroke: rgb(240 236 212 / 0.75); stroke-width: 6; text-anchor: middle }
.summit { fill: #2b2118; stroke: rgb(255 255 255 / 0.8); stroke-width: 6; paint-order: stroke; font-weight: 700 }

.sea { font: italic 700 56px var(--font-heading); letter-spacing: 0.16em; text-anchor: middle; transition: fill 0.9s }
.lit .sea { stroke: #070d1c; stroke-width: 12 }

@media (max-width: 560px) {
  .sea { font-size: 76px; letter-spacing: 0.04em }
}
