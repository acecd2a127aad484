aside { display: flex; flex-direction: column; gap: 1rem }

dl { display: grid; grid-template-columns: 1fr 1fr; gap: 1rem 0.6rem; margin: 0 }
dt, dd { margin: 0; color: var(--muted-foreground); font-size: 0.85rem; font-weight: 400 }

dt span { white-space: nowrap }

.figure { color: var(--foreground); font: 1.7rem / 1.2 var(--font-heading) }

.lead, .wide { grid-column: 1 / -1 }
.lead .figure { color: var(--moon); font-size: 2.8rem }

section { display: grid; gap: 0.7rem; padding-top: 1rem; border-top: 1px solid var(--border) }

#followed { display: flow-root; margin: 0; color: var(--muted-foreground); font-size: 0.85rem }
#followed .figure { float: left; margin: 0.1rem 0.6rem 1.3rem 0 }

ul { display: grid; gap: 0.6rem; margin: 0; padding: 0; list-style: none }
li { display: grid; grid-template-columns: minmax(0, 1fr) auto 2.6rem; align-items: baseline; gap: 0.2rem 0.4rem; margin: 0 }
small { color: var(--muted-foreground) }
b { color: var(--lane); font-weight: 600 }

.who { overflow-wrap: anywhere; color: var(--muted-foreground) }
.share { text-align: end; font-weight: 600; font-variant-numeric: tabular-nums }

.meter { grid-column: 1 / -1; height: 5px; border-radius: 3px; background: var(--track) }
.meter span { display: block; height: 100%; border-radius: inherit; background: var(--lane); transition: width 0.2s }

label { display: flex; align-items: center; justify-content: space-between; color: var(--muted-foreground); font-weight: 400 }
select { width: auto }
