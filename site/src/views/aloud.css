h2 { outline: none }
.current { min-height: 19rem; align-content: start }
.current header .row { --gap: 0.5rem }
.current header { justify-content: space-between }
#line { --gap: 0.5rem; scroll-margin: 1rem 0 7rem }

.cue, .hesitations .verse { white-space: normal }
.unseen { min-height: 2.75rem; border-bottom: 2px dashed var(--rule); color: var(--helped); font-style: italic }
.words { display: flex; flex-wrap: wrap; gap: 0.25rem 0.3em; white-space: normal }
.words > span { min-width: 0 }
.word { min-width: 1.75rem; justify-content: center; text-align: center; min-height: 2.75rem; padding-inline: 0.2em; border-radius: 6px; background: var(--desk); font: inherit; white-space: normal }
.skipped { color: var(--muted-foreground); font-style: italic }
.prompted { color: var(--helped); text-decoration: underline dotted; text-underline-offset: 0.2em }
.word[aria-pressed="true"] { color: var(--wrong); box-shadow: inset 0 0 0 1px; text-decoration: underline wavy 1px; text-underline-offset: 0.2em }

b { color: var(--foreground) }
.total b { font: 1.8rem var(--font-heading) }
.hesitations { margin: 0; padding: 0; list-style: none }
.hesitations li { display: flex; gap: 1rem; justify-content: space-between; align-items: baseline }

.dock { position: sticky; bottom: 0; display: flex; gap: 0.75rem; align-items: center; padding: 0.9rem 1.1rem }
.dock button { flex: 0 0 min(50% - 0.375rem, 11rem); height: 2.75rem }
kbd:not(:first-child) { margin-inline-start: 0.75rem }

/* On a phone it stays under his thumb, however much there is above it. */
@media (width < 56rem) {
  .aloud { padding-bottom: 3rem }
  .dock { position: fixed; inset: auto 0 0; border-width: 1px 0 0; border-radius: 0 }
}
