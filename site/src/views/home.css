main { display: grid; gap: 2.5rem; padding-top: clamp(1.5rem, 8vh, 4.5rem) }
.welcome { display: grid; gap: 2rem 3.5rem; align-items: start }
h1 { font-size: clamp(2.3rem, 5vw, 3.3rem); line-height: 1.05 }
h1 em { color: var(--primary-text) }
.pitch { margin-top: 1rem; font-size: 1.05rem; line-height: 1.6; color: var(--muted-foreground) }
.samples { --gap: 0.4rem; padding-top: 1rem; border-top: 1px solid var(--rule) }

@media (min-width: 56rem) {
  .welcome { grid-template-columns: 4fr 5.4fr }
}
