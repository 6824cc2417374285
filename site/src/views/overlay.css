#lines, #picture { position: absolute; top: 0; left: 0 }
#lines { width: 100%; pointer-events: none }
#picture { aspect-ratio: 1; border-radius: 50%; cursor: crosshair; touch-action: none; user-select: none }

.handle {
  position: absolute;
  width: 28px;
  height: 28px;
  translate: -50% -50%;
  border: 3px solid #f3b93f;
  border-radius: 50%;
  box-shadow: 0 0 0 2px var(--ink), inset 0 0 0 1px var(--ink);
  cursor: move;
  touch-action: none;
}

.handle:focus-visible { outline: 3px solid #fff; outline-offset: 2px; box-shadow: 0 0 0 7px var(--ink) }

@media (pointer: coarse) {
  .handle { width: 40px; height: 40px }
}

/* It's above the end that's held, so that a finger doesn't hide it. */
.length {
  position: absolute;
  left: clamp(1.5rem, var(--x), 100% - 1.5rem);
  top: max(-16px, var(--y) - 48px);
  translate: -50% -50%;
  padding: 1px 9px;
  border: 1px solid #fff;
  border-radius: 1em;
  background: var(--ink);
  color: #fff;
  font-weight: 600;
  font-variant-numeric: tabular-nums;
  white-space: nowrap;
  pointer-events: none;
}
