.cued, .recalled { color: var(--right) }
.hinted { color: var(--helped); text-decoration: underline dotted; text-underline-offset: 0.2em }
.missed { color: var(--wrong); text-decoration: underline wavy 1px; text-underline-offset: 0.2em }

/* Without this, nothing would show that a one-letter word has to be typed. */
.waiting { border-radius: 3px; background: color-mix(in srgb, var(--rule) 30%, transparent) }

/* The highlight goes behind the text, since in "B&B" it reaches over the word before. */
#sheet { isolation: isolate }

#current-blank {
  position: relative;
  z-index: -1;
  border-radius: 3px;
  background: var(--highlight);
  box-shadow: 0 0 0 3px var(--highlight);
  outline: 2px solid transparent;
  scroll-margin: 4rem 0 13rem;
}

.dock { position: sticky; bottom: 0; display: grid; gap: 0.5rem; max-width: none; margin-top: 1rem; padding: 0.9rem 1.1rem }
.controls { display: flex; gap: 0.5rem }
.controls input { flex: 1; min-width: 0; max-width: none; font: 1.2rem var(--font-heading) }
.controls > * { height: 2.75rem }
kbd:not(:first-child) { margin-inline-start: 0.75rem }
