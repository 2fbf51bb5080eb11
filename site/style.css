@import "stet/look";

@palette { color: #8c2f45; gray: warm }

:root {
  --font-heading: "Iowan Old Style", "Palatino Linotype", Palatino, Charter, Georgia, "Liberation Serif", serif;
  --font-size: 16px;
  --radius: 10px;
  --desk: light-dark(#f7f1e7, #191514);
  --paper: light-dark(#fffdf8, #241f1d);
  --rule: light-dark(#e2d7c5, #433a36);
  --right: light-dark(#22684a, #84d3a9);
  --helped: light-dark(#8a5a00, #ecc068);
  --wrong: light-dark(#b3261e, #ff9d92);
  --highlight: light-dark(#fbe9b7, #54431a);
  --lift: 0 1px 2px #3a261212, 0 10px 28px -14px #3a261240;
}

html, body { background: var(--desk) }
main { max-width: 70rem; margin-inline: auto; padding: 1.25rem clamp(1rem, 4vw, 2.5rem) 3rem }
h1, h2, h3, p { margin: 0 }
h1, h2 { font-family: var(--font-heading); font-weight: 500; letter-spacing: -0.01em }
h2 { font-size: 1.45rem }

.paper {
  padding: clamp(1.1rem, 3vw, 2rem);
  border: 1px solid var(--rule);
  border-radius: var(--radius);
  background: var(--paper);
  box-shadow: var(--lift);
}

.verse {
  font: clamp(1.15rem, 2.4vw, 1.4rem) / 1.75 var(--font-heading);
  white-space: pre-wrap;
  overflow-wrap: anywhere;
}

.invitation { display: grid; gap: 0.75rem; justify-items: center; padding-block: 3rem; text-align: center }
.invitation > svg { width: 2rem; height: 2rem; color: var(--primary-text) }
.invitation > p { max-width: 28rem; color: var(--muted-foreground) }

@media print {
  html, body { background: none }
  .screen-only { display: none !important }
}
