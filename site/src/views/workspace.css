header { display: flex; gap: 0.5rem; align-items: center; margin-bottom: 0.75rem }
h1 { flex: 1; font-size: clamp(1.4rem, 4vw, 1.9rem); overflow-wrap: anywhere }
.beside-parts { display: grid; grid-template-columns: minmax(0, 1fr); gap: 1rem 1.5rem; align-items: start }

@media (min-width: 56rem) {
  .beside-parts { grid-template-columns: 14.5rem minmax(0, 1fr) }
}

.activities { margin-bottom: 1.25rem }
