.rig { grid-area: rig; padding: 0.5rem 0.6rem; justify-self: center; width: min(100%, 30rem) }

.hooks { position: relative; display: grid; grid-template-columns: repeat(4, 1fr); gap: 0.4rem }

/* The boom that the hooks hang from, and the cabin in its middle. */
.hooks::before { content: ""; position: absolute; inset: 0.8rem 0.2rem auto; height: 4px; border-radius: 2px; background: #8c86a0 }
.hooks::after {
  content: "";
  position: absolute;
  inset: 0.25rem auto auto calc(50% - 0.55rem);
  width: 1.1rem;
  height: 1.35rem;
  border-radius: 0.6rem 0.6rem 0.15rem 0.15rem;
  background: radial-gradient(circle at 50% 42%, #ffd98a 0.24rem, #5d5673 0.26rem 0.34rem, var(--cream) 0.36rem);
}

.hook { display: grid; grid-template: 4.6rem 1.75rem / auto auto; gap: 0.25rem }

.peg {
  position: relative;
  grid-column: 1 / -1;
  display: grid;
  justify-items: center;
  align-content: start;
  gap: 0;
  padding: 0.25rem;
  border-radius: 10px;
}
.peg:hover { background: rgb(246 234 210 / 0.08) }
.peg[aria-pressed="true"] { background: rgb(233 180 76 / 0.22); box-shadow: inset 0 0 0 2px var(--brass) }
.peg :global(.bare) { width: 1.5rem; height: 1.5rem; margin-top: 0.2rem; color: #8c86a0; rotate: -45deg }

.sack { width: 2.5rem; height: 2.9rem }
.sack text { font: bold 22px var(--font-heading); fill: var(--ink) }

.name { grid-column: 1 / -1; place-self: center; font-size: 0.72rem; color: var(--dim) }

.mark-button, .drop { min-height: 0; padding: 0 0.3rem; border-radius: 6px; font-size: 0.78rem; text-align: center; justify-content: center; background: rgb(246 234 210 / 0.1) }
.mark-button:hover, .drop:hover { background: rgb(246 234 210 / 0.22) }
.mark-button[data-mark] { background: var(--brass); color: var(--ink); font-weight: 700 }
.mark-button[data-mark="0"] { background: #a9b0a0 }

.nearby { display: flex; flex-wrap: wrap; justify-content: center; gap: 0.4rem }
.mark-badge { padding: 0 0.3em; border-radius: 5px; background: var(--cream); font-weight: 700 }

@media (max-width: 700px), (max-height: 520px) {
  .hooks { gap: 0.25rem }
  .hook { grid-template-rows: 3.9rem 2rem; gap: 0.15rem }
  .sack { height: 2.2rem }
  .mark-button, .drop { padding: 0 0.1rem; font-size: 0.72rem }
}

@media (max-width: 700px) and (max-height: 700px) { .rig { padding: 0.1rem 0.4rem 0.3rem } }

@media (max-height: 520px) {
  .rig { padding: 0.1rem 0.4rem 0.3rem }
  .hook { grid-template-rows: 3.3rem 1.6rem }
  .sack { height: 1.7rem }
}

/* More rows of sacks would push the hooks off a small screen. So a mark goes under its letter, and
   a crowd of sacks shows only those. */
@media (max-width: 1024px), (max-height: 640px) {
  .nearby { gap: 0.15rem }
  .nearby button { display: grid; place-content: center; place-items: center; gap: 0; min-width: 1.8rem; padding: 0 0.4rem; font-size: 0.8rem; line-height: 1.1 }
  .nearby kbd { grid-area: 1 / 2 / 3; margin-left: 0.2rem }
  .mark-badge { grid-area: 2 / 1; font-size: 0.68rem }
  .crowded { width: 100% }
  .crowded button { flex: 1 0 auto; max-width: 4.6rem; padding: 0 0.15rem; font-weight: 700 }
  .crowded .verb { display: none }
}

/* Two rows of a touch screen's taller buttons wouldn't fit the smallest phones. */
@media (max-width: 340px), (max-height: 340px) { .nearby button { height: 2rem; min-height: 0 } }
