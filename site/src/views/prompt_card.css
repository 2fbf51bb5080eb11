.table-top { display: grid; gap: 1.25rem; max-width: 50rem; margin-inline: auto }
.row { justify-content: center }
.note { color: var(--muted-foreground); text-align: center }

.index-card { width: 100%; max-width: 36rem; margin-inline: auto; background: #fffef9; color: #5d5650; overflow-wrap: anywhere }
.index-card h2 { padding: 1rem 1.5rem 0.4rem; border-bottom: 2px solid #d9828b; color: #1d1917 }
ul { margin: 0; padding: 0 1.5rem 2em 2.5rem; list-style: disc; font: 1.15rem / 2 var(--font-heading) }
li { margin: 0 }
b { color: #1d1917; font-weight: 700 }

@media screen {
  .index-card { margin-block: 1rem 0.5rem; border-radius: 4px; box-shadow: 0 1px 3px #0003, 0 16px 30px -14px #0005; rotate: -0.8deg }
  ul { min-height: 15em; background: linear-gradient(to top, #cfe0ee 1px, transparent 1px) 0 0 / 100% 2em }
}

@media print {
  .index-card { width: 5in; min-height: 3in; border: 1px dashed #888; break-inside: avoid }
  .index-card h2 { font-size: 13pt }
  ul { padding-block: 0.5em; font-size: 12pt; line-height: 1.45 }
}
