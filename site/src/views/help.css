.help { width: min(760px, 94vw); max-width: none; background: var(--paper); color: var(--ink) }
.columns { --column-width: 12rem }
h2 { font-size: 1.8rem; font-weight: 400 }
li + li { margin-top: 0.7em }

/* This button gets the focus, and would otherwise scroll a small window past the first words. */
.primary { position: sticky; bottom: 0; width: 100%; box-shadow: 0 0 0 8px var(--paper), 0 20px 0 8px var(--paper) }
