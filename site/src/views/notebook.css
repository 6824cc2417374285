.notebook {
  position: relative;
  display: grid;
  align-content: start;
  gap: 22px;
  max-width: 1232px;
  min-height: 26rem;
  margin-inline: auto;
  padding: 26px clamp(14px, 3vw, 40px) 56px;
  border-radius: 10px 10px 0 0;
  outline: none;
  /* The first layer is the row of holes for a spiral binding. */
  background: radial-gradient(circle at 50% 12px, #070c0f 3.5px, #0000 4.5px) top / 26px 24px repeat-x, var(--paper);
  color: var(--ink);
}

header { display: flex; flex-wrap: wrap; align-items: baseline; justify-content: space-between; gap: 8px 16px }
header button { border: 1px solid #bfb28d; background: #fbf6e9 }
h2 { margin: 0 auto 0 0; font-size: 1.8rem }
h2 a { color: inherit; font: inherit; text-decoration: none }
.totals, .blank { color: var(--faded-ink); font: italic 1.1rem var(--font-heading) }
.blank { max-width: 26rem; margin: 3rem auto; text-align: center }

.checklist { display: flex; flex-wrap: wrap; gap: 5px }
.checklist button { display: flex; align-items: center; gap: 5px; padding: 5px 10px; border: 1px dashed #a3946c; border-radius: 2em; color: var(--faded-ink); font-size: 0.82rem }
.checklist .found { border: 1px solid #a9c795; background: #cfe3bf; color: #24501c }
.checklist button:hover { border-color: var(--ink); color: var(--ink) }

.entries { display: grid; grid-template-columns: repeat(auto-fill, minmax(min(220px, 44%), 1fr)); gap: 32px 4%; margin: 0; padding: 0; list-style: none }
.entry { display: grid; grid-template-columns: 100%; justify-items: center; gap: 1px; width: 100%; text-align: center; white-space: normal }
.entry img { width: 100%; aspect-ratio: 1; border-radius: 50%; box-shadow: 0 0 0 3px var(--paper), 0 0 0 4px #a3946c }
.entry:hover img { box-shadow: 0 0 0 3px var(--paper), 0 0 0 6px #d99a1c }
.bar { height: 3px; margin-top: 12px; background: var(--ink) }
.entry strong { font: 1.4rem var(--font-heading) }
.entry em { font: italic 1rem var(--font-heading) }
.entry small { color: var(--faded-ink); font-size: 0.75rem }
