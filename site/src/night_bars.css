header { display: flex; flex-wrap: wrap; align-items: start; justify-content: space-between; gap: 0.2rem 1rem; margin-bottom: 0.5rem }
header .row { --gap: 0.2rem }
hgroup { flex: 1 1 19rem }

#nights { display: block; width: 100%; overflow: visible; touch-action: pan-y; user-select: none; cursor: col-resize }

text { fill: var(--muted-foreground); font-size: 11px }
.scale { text-anchor: end; dominant-baseline: middle }
line { stroke: var(--border) }

.slept { fill: var(--moon) }
.pointed .slept { fill: white }
.doubted .slept { fill: url(#hatching); stroke: var(--moon); stroke-dasharray: 3 2 }
.doubted.pointed .slept { stroke: white }
.cap { fill: url(#hatching) }
.outside { opacity: 0.3 }
.brushed { fill: var(--moon); fill-opacity: 0.09 }
.marker { fill: var(--muted-foreground) }
.day { text-anchor: middle }
