.doubt { display: block; color: var(--muted-foreground) }
