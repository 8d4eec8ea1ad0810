path { fill: none; stroke-linecap: square; vector-effect: non-scaling-stroke }
.casing { stroke: var(--patch); stroke-width: 11px }
.outline { stroke: white; stroke-width: 8.5px }
