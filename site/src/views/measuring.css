ul { display: grid; gap: 4px; margin: 0; padding: 0; list-style: none; outline: none }
li { display: grid; grid-template-columns: 4.7rem minmax(0, 1fr); grid-auto-flow: column; align-items: center; gap: 2px }
.reading { font-size: 0.9rem; font-variant-numeric: tabular-nums; white-space: nowrap }
.reading strong { display: inline-block; width: 0.9em }
input { width: 100%; height: 30px; min-height: 0; padding: 0 6px; border-color: #bfb28d; background: #fbf6e9 }
li button { padding-inline: 6px }
li [aria-pressed="true"] { background: var(--brass); color: #1c1505 }
