form, textarea { max-width: none }
footer { align-items: center }
textarea { min-height: 14rem; max-height: 50dvh }
[role="status"] { min-height: 1.5em; font: italic 1.25rem / 1.5 var(--font-heading); color: var(--helped) }
