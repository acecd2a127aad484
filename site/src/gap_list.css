ul { padding: 0; list-style: none }
li { display: flex; align-items: center; gap: 0.3rem; margin: 0; padding: 0.5rem 0.3rem 0.5rem 0; border-top: 1px solid var(--border) }
li p { flex: 1; min-width: 0; margin: 0; overflow-wrap: anywhere }
b { color: var(--lane) }
small { display: block; color: var(--muted-foreground) }
