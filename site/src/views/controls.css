.lenses {
  grid-area: lenses;
  display: flex;
  justify-content: space-evenly;
  align-items: start;
  height: 92px;
  border-top: 6px solid #2b3438;
  border-radius: 4px;
}

/* Each barrel has the color band that a real objective of its power has. */
.lens {
  display: block;
  width: 46px;
  height: var(--length);
  padding: 0 0 18px;
  border-radius: 0 0 13px 13px;
  background:
    linear-gradient(to top, #0007 5px, #0000 0 11px, var(--band) 0 15px, #0000 0),
    linear-gradient(to right, #8b6f38, #f4dfa8 32%, #d2b06a 60%, #7a602e);
  color: #1c1505;
  font-weight: 700;
  text-align: center;
  filter: saturate(0.35) brightness(0.76);
  transition: height 0.2s, filter 0.2s;
}

.lens:hover { filter: saturate(0.7) brightness(0.85) }
.lens[aria-pressed="true"] { height: calc(var(--length) + 10px); filter: none; box-shadow: 0 12px 22px -10px var(--band) }
.lens-scanning { --length: 48px; --band: #d0402f }
.lens-low { --length: 56px; --band: #ffd21f }
.lens-medium { --length: 64px; --band: #2c9c54 }
.lens-high { --length: 72px; --band: #3f93e0 }

@media (max-width: 620px) {
  .lenses { height: 68px }
  .lens { height: calc(var(--length) - 14px); padding-bottom: 14px }
  .lens[aria-pressed="true"] { height: calc(var(--length) - 8px) }
}

.tools { grid-area: tools; display: flex; flex-wrap: wrap; justify-content: center; gap: 2px }
.tools button { padding-inline: 8px }
.tools [aria-pressed="true"] { background: var(--brass); color: #1c1505 }
