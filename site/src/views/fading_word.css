.gone { border-bottom: 1.5px solid color-mix(in srgb, currentColor 40%, transparent) }
.gone > span { visibility: hidden; opacity: 0 }

@media (prefers-reduced-motion: no-preference) {
  .gone > span { transition: opacity 0.7s, visibility 0.7s }
}
