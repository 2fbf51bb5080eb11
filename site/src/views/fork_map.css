.fork { display: grid; font: 1.25rem / 1.45 var(--font-heading); overflow-wrap: anywhere }
.ways { display: grid; grid-auto-rows: 1fr }
.way { position: relative; padding: 0.5rem 0 0.5rem 2.75rem }
.right { --road: var(--right); --paving: solid }
.astray { --road: var(--wrong); --paving: dashed }
small { display: flex; gap: 0.25rem; align-items: center; font: 600 0.8rem var(--font-sans); color: var(--road) }
mark { padding: 0 0.15em; border-radius: 3px; background: var(--highlight); color: inherit }

/* On a phone the roads come down from the lead, and on a wider screen they go out from its side. */
.way::before {
  content: "";
  position: absolute;
  inset: 0 auto 50% 0.5rem;
  width: 1.75rem;
  border: 0 var(--paving) var(--road);
  border-width: 0 0 2px 2px;
  border-radius: 0 0 0 1rem;
}

.astray::before { top: -60% }

@media (min-width: 44rem) {
  .fork { grid-template-columns: fit-content(60%) 1fr; align-items: center }
  .lead { display: flex; gap: 0.6rem; align-items: center }
  .lead::after { content: ""; flex: 1 0 1.5rem; border-top: 2px solid var(--right) }
  .way::before { inset: 0 auto 50% 0; width: 2.1rem }
  .right::before { inset: 50% auto 0 0; border-width: 2px 0 0 2px; border-radius: 1rem 0 0 }
  .right:only-child::before { margin-top: -1px; border-left: 0; border-radius: 0 }
}
