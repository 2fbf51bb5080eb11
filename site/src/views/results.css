.score { flex: 1 1 20rem }
h2 { font-size: 1.8rem; outline: none }
.faults { --gap: 0.25rem 1rem; margin: 0.25rem 0 0; padding: 0; list-style: none }
.faults li { margin: 0 }
section.paper { padding-block: 1.25rem }

mark { padding: 0; background: none; color: inherit }
del { margin-inline: 0.1em 0.3em; font-size: 0.8em }
.instead, .extra { color: var(--muted-foreground); text-decoration: line-through }
.wrong { color: var(--wrong); text-decoration: underline wavy 1px; text-underline-offset: 0.2em }
.dropped { padding-inline: 0.15em; border: 1px dashed; border-radius: 4px; color: var(--wrong) }
.skipped { color: var(--muted-foreground); font-style: italic }
.prompted { color: var(--helped); text-decoration: underline dotted; text-underline-offset: 0.2em }

/* The shading goes behind all the text, since in "B&B" it reaches over the word before. */
#marked, .faults { isolation: isolate }
.skipped { position: relative }
.skipped::before { content: ""; position: absolute; inset: -0.14em; z-index: -1; background: var(--desk) }
