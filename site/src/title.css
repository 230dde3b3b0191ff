.title {
  position: absolute;
  inset: 0;
  display: grid;
  grid-template-columns: minmax(0, 27rem);
  align-content: safe center;
  gap: 1.6rem;
  padding: 1rem 6vw;
  overflow-y: auto;
  background: linear-gradient(90deg, rgb(12 7 26 / 0.85), rgb(12 7 26 / 0.55) 32%, transparent 55%);
}

h1 { margin: 0; font-size: clamp(2.4rem, min(6vw, 11vh), 4.6rem); line-height: 1; color: var(--brass) }
h1 span { display: block; color: var(--cream) }
hgroup p { margin: 1rem 0 0; font-size: 1.15rem; line-height: 1.45; color: var(--cream) }

form { display: grid; gap: 0.8rem; max-width: none; padding: 1rem }
.choice { display: grid; grid-template-columns: 6rem 1fr; align-items: end; gap: 1rem }
.choice p { display: grid; margin: 0 }
.choice strong { font: bold 1.35rem / 1.2 var(--font-heading) }
.choice small { font-size: 0.9rem; color: var(--dim) }
.ore .segmented { display: flex; width: 100% }
.ore button { flex: 1 }
.ore button[aria-pressed="true"] { box-shadow: inset 0 0 0 1px var(--brass); color: var(--brass); font-weight: 700 }
.ore-note { min-height: 1lh; margin-top: 0.3rem; font-size: 0.9rem; text-align: center; color: var(--dim) }
form > button { width: 100% }
form .primary { height: 3rem; font-size: 1.1rem; font-weight: 700; line-height: 1.1; white-space: normal }
.extras { display: flex; flex-wrap: wrap; justify-content: center; gap: 0.2rem }

@media (orientation: portrait) {
  .title { align-content: space-between; justify-content: center; padding: 1.6rem 1rem 1rem; background: linear-gradient(rgb(12 7 26 / 0.8) 25%, transparent 45%) }
  h1 { font-size: 2.8rem }
  hgroup p { font-size: 1rem }
}

@media (max-height: 520px) {
  .title { grid-template-columns: minmax(0, 23rem); gap: 0.6rem; padding: 0.5rem 1.5rem }
  h1 { font-size: 2rem }
  h1 span { display: inline }
  hgroup p { margin-top: 0.3rem; font-size: 0.9rem }
  form { gap: 0.4rem; padding: 0.6rem }
}
