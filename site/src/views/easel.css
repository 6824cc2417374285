.easel {
  grid-area: easel;
  display: grid;
  gap: 12px;
  padding: 18px;
  border-radius: 6px;
  background: var(--paper);
  color: var(--ink);
  box-shadow: 0 18px 50px #000a;
}

header { display: grid; grid-template-columns: 1fr auto; align-items: center }
h2 { margin: 0; font-size: 1.7rem; line-height: 1.1 }
.kind { grid-column: 1 / -1; color: var(--faded-ink); font: italic 1.05rem var(--font-heading) }
.activity { padding: 2px 9px; border-radius: 1em; background: #f0d3b0; color: #74390a; font-size: 0.78rem; font-variant-numeric: tabular-nums }
.resting { background: #cfe3bf; color: #24501c }

footer { display: flex; justify-content: space-between; gap: 4px; padding-top: 12px; border-top: 1px solid #d6caa9 }
footer button { border: 0; background: none; box-shadow: none }
footer button:hover, footer [aria-pressed="true"] { background: #e2d6b6; color: inherit }

figure { margin: 0 }
.tally { margin-top: 8px; color: var(--faded-ink); font-size: 0.8rem; text-align: center; font-variant-numeric: tabular-nums }
.plate { aspect-ratio: 1; padding: 5px; border-radius: 50%; background: conic-gradient(#d99a1c var(--done), #d9ceb0 0) }
.plate > * { width: 100%; height: 100%; border-radius: 50%; background: #08161d; box-shadow: 0 0 0 2px var(--paper) }
.plate canvas:not([hidden]) { display: block }
.plate span { display: grid; place-items: center; padding: 1em; color: #8aa3a8; font: italic 1rem var(--font-heading); text-align: center }
.advice { min-height: 2lh; font-size: 0.85rem; line-height: 1.4 }
.actions { display: flex; gap: 8px }
.actions button { flex: 1; border: 1px solid #bfb28d; background: #fbf6e9 }

/* On a phone the portrait is small and comes first, so that it shows along with the eyepiece. */
@media (max-width: 620px) {
  .easel { grid-template-columns: 42% 1fr; padding: 12px; row-gap: 6px }
  figure { grid-area: 1 / 1 / 3 }
  h2 { font-size: 1.35rem }
  .actions, footer { grid-column: 1 / -1 }
}
