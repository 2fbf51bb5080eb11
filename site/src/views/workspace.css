header { display: flex; gap: 0.5rem; align-items: center; margin-bottom: 0.75rem }
h1 { flex: 1; font-size: clamp(1.4rem, 4vw, 1.9rem); overflow-wrap: anywhere }
