.direction { font-size: 0.85em; font-weight: 400; color: var(--muted-foreground) }
