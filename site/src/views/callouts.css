.callouts { position: absolute; inset: 0; width: 100%; height: 100%; pointer-events: none }
text { font-size: 12px; font-weight: 700; text-anchor: middle; dominant-baseline: central }

.halo { stroke: white; stroke-width: 3.5; stroke-linecap: round }
.leader { stroke: var(--ink); stroke-width: 1.5; stroke-linecap: round }

.place circle { fill: var(--ink); stroke: white; stroke-width: 2 }
.place rect { fill: white; stroke: var(--ink) }
.place text { fill: var(--ink) }

.patch-letter circle { fill: var(--patch); stroke: white; stroke-width: 1.5 }
.patch-letter text { fill: white }
