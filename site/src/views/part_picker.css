aside { display: grid; gap: 1rem; min-width: 0 }
.parts { display: flex; gap: 0.25rem; overflow: auto; margin: -3px; padding: 3px }
.part { display: grid; flex: none; gap: 0.4rem; justify-content: stretch; padding: 0.6rem 0.75rem; border: 1px solid transparent; border-radius: var(--radius) }
.part:hover { border-color: var(--rule) }
.part[aria-pressed="true"] { border-color: var(--primary-text); background: var(--paper) }
.caption { display: flex; gap: 0.75rem; justify-content: space-between; align-items: baseline; white-space: nowrap }
b { font-size: 0.9rem; font-weight: 600 }

@media (min-width: 56rem) {
  aside { position: sticky; top: 1rem }
  .parts { flex-direction: column; max-height: 70dvh }
}
