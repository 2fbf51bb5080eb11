ul { margin: 0; padding-block: 0.25rem; list-style: none; outline: none }
li { display: flex; gap: 1rem; align-items: center; margin: 0; padding-block: 0.9rem }
li + li { border-top: 1px solid var(--rule) }
a { display: grid; flex: 1; gap: 0.2rem; color: inherit; text-decoration: none }
a:hover b { color: var(--primary-text); text-decoration: underline }
b { font: 1.25rem var(--font-heading); overflow-wrap: anywhere }
