.focus { grid-area: focus; display: flex; align-items: center; gap: 10px; font-size: 0.8rem }
label { color: var(--muted-foreground); font-size: inherit }
.reading { min-width: 3.2rem; color: var(--brass); text-align: center; white-space: nowrap; font-variant-numeric: tabular-nums }

/* The gauge uses logical sizes, so that a change of writing mode stands it upright. */
.gauge { --thumb: 18px; position: relative; flex: 1; block-size: 52px }

.water {
  position: absolute;
  inset-block: 10px;
  inset-inline: calc(var(--thumb) / 2);
  overflow: hidden;
  border-radius: 3px;
  background: #0b222c;
  outline: 1px solid #31505a;
}

.band, .seen { position: absolute; inset-block: 0 }
.band { background: #2b6f7c }
.seen { background: #f3b93f; box-shadow: 0 0 10px #f3b93f66 }

input { position: absolute; inset: 0; width: 100%; height: 100%; margin: 0; padding: 0; appearance: none; background: none; cursor: pointer; touch-action: none; writing-mode: inherit }
input::-webkit-slider-runnable-track { block-size: 52px; inline-size: 100%; background: none; box-shadow: none }
input::-moz-range-track, input::-moz-range-progress { background: none }

input::-webkit-slider-thumb {
  appearance: none;
  box-sizing: border-box;
  inline-size: var(--thumb);
  block-size: 52px;
  margin: 0;
  border: 3px solid var(--paper);
  border-block-width: 9px;
  border-radius: 5px;
  background: #fff2;
  box-shadow: 0 0 0 1px #000, inset 0 0 0 1px #000, 0 2px 8px #000;
}

input::-moz-range-thumb {
  box-sizing: border-box;
  inline-size: var(--thumb);
  block-size: 52px;
  border: 3px solid var(--paper);
  border-radius: 5px;
  background: #fff2;
}

@media (min-width: 621px) {
  .focus { flex-direction: column; height: 88% }
  .gauge { writing-mode: vertical-lr }
}
