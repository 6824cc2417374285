@import "stet/look";

@palette { color: #b98a2f; gray: neutral }

:root {
  --brass: #e2c27d;
  --paper: #f2ead7;
  --ink: #2c2618;
  --faded-ink: #6a5e45;
  --font-heading: "Iowan Old Style", "Palatino Linotype", Palatino, Charter, Georgia, serif;
}

html, body, main { background: #070c0f }
h1, h2, h3 { font-family: var(--font-heading); font-weight: 400 }

/* On a phone the bench is one column. It gains a second and a third as there's room. */
.bench {
  display: grid;
  gap: 10px 14px;
  align-items: center;
  justify-content: center;
  padding: 14px;
  background: radial-gradient(ellipse at 48% 45%, #13222a, #070c0f 75%);
}

.left { display: contents }
.hint { display: none; color: #8a9b9f; font-size: 0.8rem; text-align: center }
.left header { grid-area: title }
.left h1 { font-size: 1.6rem; line-height: 1.05; color: var(--paper) }
.left h1 em { color: var(--brass) }
.left header p { margin-top: 0.6em; color: #a3b3b6; font-size: 0.88rem }

/* The lenses go beside the title, and the words below, to leave room for the portrait and advice. */
@media (width < 621px) {
  .bench { grid-template: "title lenses" "eyepiece eyepiece" "focus focus" "easel easel" "tools tools" "words words" "map map" / minmax(0, 1fr) 200px; row-gap: 8px; padding-top: 8px }
  .left header { display: contents }
  .left h1 { grid-area: title }
  .left header p { grid-area: words; text-align: center }
}

@media (min-width: 621px) {
  .bench {
    grid-template: "title title title" "eyepiece focus easel" "lenses . map" "tools . map" / minmax(0, 92dvh) 52px 260px;
  }
}

@media (min-width: 1100px) {
  .bench {
    grid-template: "left eyepiece focus easel" / 230px minmax(0, clamp(440px, 100dvh - 110px, 860px)) 52px 290px;
    min-height: calc(100dvh - 76px);
    padding-inline: 24px;
    column-gap: max(10px, 5vw - 54px);
  }

  .left { grid-area: left; display: flex; flex-direction: column; gap: 20px }
  .left h1 { font-size: 2.6rem }
  .left h1 em, .hint { display: block }
}

/* When a save fails, Stet's own notice takes the bottom of the window, and could cover ours. */
.toasts:has([data-kind="error"]) { --toasts-inset: auto 1rem 5.5rem auto }

/* A warning that can be withdrawn has a blank button (views/notebook.stet), and a key for that. */
.toast button:empty, .toast:has(button:empty) kbd { display: none }
