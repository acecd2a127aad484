dl { display: grid; gap: 0.55rem; margin: 0 0 0.7rem }
dd { margin: 0.1rem 0 0; color: var(--muted-foreground); font-size: 0.85rem }
code { color: var(--moon) }
