/* One finger still scrolls the page up and down. Sideways drags and pinches come to the chart. */
#chart { display: block; width: 100%; touch-action: pan-y; user-select: none; cursor: grab }

.readout { min-height: 1.5em; margin: 0.4rem 0 0; color: var(--muted-foreground); font-size: 0.875rem }
.readout strong { margin-right: 0.3em; color: var(--lane) }
