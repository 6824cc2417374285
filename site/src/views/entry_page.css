/* The picture has to stay where it is while rows come and go. */
.page { width: min(960px, 94vw); max-width: none; max-height: 94dvh; margin-top: 3dvh; padding: 12px; background: var(--paper); color: var(--ink) }
.spread { display: grid; align-items: center; gap: 8px }
.sheet { position: relative; width: min(100%, 78dvh); margin-inline: auto }
canvas { display: block; width: 100% }
.notes { display: grid; gap: 16px; padding: 12px }
.close { position: absolute; top: 10px; right: 10px }
h2 { font-size: 2rem; font-weight: 400 }
hgroup p, .facts { color: var(--faded-ink); font-size: 0.85rem }
.field-note { font: 1.15rem/1.4 var(--font-heading) }
.explanation { min-height: 3.4rem; margin: 0; padding: 0; font-size: 0.85rem }
.legend { display: flex; justify-content: space-between; margin-top: 4px; padding: 1px 8px; border-radius: 4px; background: linear-gradient(to right, #ff7219, #3fff8c, #3f72ff); color: #000 }
.measurements { display: grid; gap: 6px }
.measurements label { font-size: 0.85rem }
.row { --gap: 6px }
.row button { border: 1px solid #bfb28d; background: #fbf6e9 }

/* Download has to scroll clear of a warning that says to use it. */
.notes.warned { padding-bottom: 11rem }

/* On a phone the measurements come before the words, so that they show along with the picture. */
@media (width < 760px) {
  hgroup, .field-note, .facts, .notes > .row { order: 1 }
}

@media (min-width: 760px) {
  .page { margin-top: auto }
  .spread { grid-template: min(94dvh - 26px, 780px) / minmax(0, 1fr) 390px }
  .notes { align-self: start; max-height: 100%; overflow-y: auto }
}
