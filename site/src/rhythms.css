svg { display: block; width: 100%; overflow: visible }
text { fill: var(--muted-foreground); font-size: 11px; text-anchor: middle }
line { stroke: var(--border) }
b { color: var(--lane) }

.scale { text-anchor: end; dominant-baseline: middle }
.curve { fill: none; stroke: var(--lane); stroke-width: 2; stroke-linejoin: round }

/* The outer two are nudged aside, so that curves which are the same run side by side. */
.usual.lane-0 { translate: -2.5px -3px }
.usual.lane-2 { translate: 2.5px 3px }

.week circle { fill: var(--moon); stroke: var(--moon); stroke-width: 1.5 }
.week text { fill: var(--foreground); paint-order: stroke; stroke: var(--panel); stroke-width: 3px }
.outside circle { fill: var(--panel) }
.outside text { fill: var(--muted-foreground) }
