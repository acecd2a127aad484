text { fill: var(--muted-foreground); font-size: 11px }

.track { fill: var(--track); fill-opacity: 0.75 }
.asleep { fill: var(--lane) }
.unknown { fill: url(#hatching) }
.hatch-ground { fill: var(--panel) }
.hatch { fill: var(--unknown) }
.feed { fill: var(--foreground) }
.feed.dream { fill: var(--panel); stroke: var(--foreground); stroke-width: 1.5; r: 3.5px }
.name { fill: var(--lane); font-size: 14px; font-weight: 600 }
.length { fill: var(--dusk); font-weight: 600; text-anchor: middle; dominant-baseline: central }
.veil { fill: var(--panel); fill-opacity: 0.68 }
.highlight { fill: none; stroke: white; stroke-width: 1.5; pointer-events: none }

.axis line { stroke: var(--border) }
.axis .midnight { stroke: var(--unknown) }
.night { fill: #0b0e21 }
.date { fill: var(--foreground); font-size: 13px; font-weight: 600 }
.hour { text-anchor: middle }
.row { text-anchor: end; dominant-baseline: middle }
.axis .tick { stroke: var(--unknown) }

@media (max-width: 36rem) {
  .name { font-size: 12px }
}
