figure { display: grid; gap: 0.6rem; margin: 2rem 0 0; padding-top: 1.5rem; border-top: 1px solid var(--rule) }
.verse { font-size: clamp(1rem, 4.4vw, 1.2rem); font-style: italic }
input { width: 100%; max-width: none }
figcaption { margin: 0; font-size: 0.85rem; color: var(--muted-foreground) }
