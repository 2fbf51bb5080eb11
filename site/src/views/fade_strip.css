.strip { display: flex; gap: 0.3%; align-items: end; height: 14px }
.strip i { flex: 1 }
i { border-radius: 1px; background: var(--foreground) }
.depth-0 { height: 14px; opacity: 0.55 }
.depth-1 { height: 9px; opacity: 0.4 }
.depth-2 { height: 4px; opacity: 0.3 }
.depth-3 { height: 4px; background: var(--primary-text) }

.legend { display: grid; grid-template-columns: 1fr 1fr; gap: 0.25rem; margin: 0; padding: 0 0.75rem; font-size: 0.85rem; color: var(--muted-foreground) }
.legend li { display: flex; gap: 0.4rem; align-items: baseline; margin: 0 }
.legend i { width: 7px }
