.bank, .stream { fill: none; stroke-linecap: round; stroke-linejoin: round }
.bank { stroke: white }

.pin path, circle { stroke: white }
.pin text { fill: white; font-size: 38px; font-weight: 700; text-anchor: middle }

.crosshair { fill: none; stroke: var(--ink); stroke-width: 8; filter: drop-shadow(0 0 4px white) drop-shadow(0 0 4px white) }
.crosshair.down { stroke-width: 13 }
.nib { fill: var(--ink) }

@media (max-width: 560px) { .pin { scale: 1.8 } }

@media (prefers-reduced-motion: no-preference) {
  .test-drop :is(.bank, .stream) { stroke-dasharray: 1; animation: run 1.6s ease-in }
}

@keyframes run { from { stroke-dashoffset: 1 } }
