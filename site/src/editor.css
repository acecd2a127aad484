.editor { width: min(64rem, 100vw - 1rem); max-width: none; --pane: min(56dvh, 31rem) }

.halves {
  display: grid;
  grid-template-columns: minmax(0, 6fr) minmax(0, 5fr);
  gap: 1.2rem;
  --code-min-height: var(--pane);
  --code-max-height: var(--pane);
}

.help { display: grid; grid-template-rows: max-content minmax(0, 1fr); height: var(--pane) }
.help-panel { padding-top: 0.6rem; overflow: auto }

.lines { margin: 0; padding: 0; list-style: none; font-size: 0.875rem }
.lines li { display: grid; grid-template-columns: 2.6rem minmax(0, 1fr); align-items: baseline; margin: 0; padding: 0.25rem 0 }
.lines button { justify-self: start }
.lines strong { color: var(--lane) }
.lines code { overflow-wrap: anywhere }
.lines small { display: block; color: var(--muted-foreground); font-size: inherit }

footer { display: flex; flex-wrap: wrap; align-items: center; gap: 0.5rem 1rem }
#summary { flex: 1 1 16rem; margin: 0 }

@media (max-width: 46rem) {
  .editor { --pane: 28dvh }
  .halves { grid-template-columns: minmax(0, 1fr); gap: 0.5rem }
}
