header { display: flex; flex-wrap: wrap; align-items: center; justify-content: space-between; gap: 0.5rem 1rem; margin-bottom: 0.7rem }

label { display: flex; flex-wrap: wrap; align-items: center; gap: 0.2rem 0.5rem; margin: 0 0 0.7rem; color: var(--muted-foreground); font-size: 0.85rem; font-weight: 400 }
select { width: auto; margin: 0 }

/* One finger still scrolls the page up and down. Sideways drags and pinches come to the chart. */
#chart { display: block; width: 100%; touch-action: pan-y; user-select: none }
.as-strip { cursor: grab }
.as-stack { cursor: crosshair }

footer { position: relative; display: flex; align-items: center; min-height: 3.2rem; margin-bottom: -0.8rem; padding-right: 7.5rem }

.readout { margin: 0; color: var(--muted-foreground); font-size: 0.85rem }
.readout strong { margin-right: 0.3em; color: var(--lane) }

.legend { display: flex; flex-wrap: wrap; gap: 0.2rem 0.9rem; margin: 0; padding: 0; list-style: none; color: var(--muted-foreground); font-size: 0.8rem }
.legend li { display: flex; align-items: center; gap: 0.35rem; margin: 0 }

.swatch { width: 1.1rem; height: 0.75rem; border-radius: 3px; background: var(--border) }
.swatch.sleep { background: linear-gradient(90deg, #f58f8b 25%, #5fcfc0 0 50%, #a49bf7 0 75%, var(--moon) 0) }
.swatch.hatched { background: repeating-linear-gradient(135deg, var(--unknown) 0 1.8px, var(--panel) 0 5px) }
.swatch.dot { width: 6px; height: 6px; background: var(--foreground) }
.swatch.ring { width: 9px; height: 9px; border: 1.5px solid var(--foreground); border-radius: 50%; background: none }

/* The strip's legend takes two lines here, and the chart mustn't jump as it folds under a pinch. */
@media (max-width: 28rem) {
  .legend { align-content: flex-start; min-height: 2.7rem }
}
