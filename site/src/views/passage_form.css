form, label, input, textarea { max-width: none }
textarea { min-height: 13rem; max-height: 45dvh; font: 1.1rem / 1.5 var(--font-heading) }
