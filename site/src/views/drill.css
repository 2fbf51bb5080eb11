.drills { display: grid; gap: 1.25rem; max-width: 50rem; margin-inline: auto }
.question { display: grid; gap: 1rem; align-content: space-between; max-width: none; min-height: 19.5rem }
form h2 { font: 600 0.8rem var(--font-sans); letter-spacing: 0.08em; text-transform: uppercase; color: var(--primary-text) }
.verse { font-size: clamp(1.35rem, 3vw, 1.75rem); line-height: 1.4; white-space: normal }
label, input { max-width: none }
input { height: 2.75rem; font: 1.2rem var(--font-heading) }

ul { display: grid; gap: 0.25rem; margin: 0; padding: 0; list-style: none }
li { margin: 0 }
.join { display: flex; gap: 1rem; align-items: center; width: 100%; padding: 0.6rem 1rem; border: 1px solid transparent; border-radius: var(--radius) }
.join:hover { border-color: var(--rule) }
.join[aria-pressed="true"] { border-color: var(--primary-text); background: var(--paper) }
.summary { display: grid; flex: 1; font: 1.1rem / 1.4 var(--font-heading); overflow-wrap: anywhere }
.summary small { font: 0.8rem var(--font-sans) }
.streak { display: flex; gap: 0.3rem }
.streak i { width: 0.8rem; height: 0.8rem; border: 1.5px solid var(--muted-foreground); border-radius: 50% }
.streak .earned { border-color: var(--right); background: var(--right) }
