form, label, input, textarea { max-width: none }
textarea { min-height: 13rem; max-height: 45dvh; font: 1.1rem / 1.5 var(--font-heading) }
footer { justify-content: start; align-items: center; gap: 0.75rem; padding-top: 0; border: 0 }
