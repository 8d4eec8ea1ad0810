path { fill: none; stroke-linecap: square; vector-effect: non-scaling-stroke }
.casing { stroke: var(--patch); stroke-width: 4.5px }
.outline { stroke: white; stroke-width: 2px }
