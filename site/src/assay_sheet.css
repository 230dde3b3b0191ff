.assay { width: min(46rem, 100% - 1.5rem); max-width: none }

header { display: flex; justify-content: space-between; align-items: center; gap: 1rem }
hgroup p { margin: 0; font-size: 0.9rem; color: var(--dim) }
h2 { margin: 0; outline: none; font-size: clamp(1.4rem, 5vw, 2.1rem); color: var(--brass) }
h3 { margin: 0 0 0.4rem; font: 600 0.72rem var(--font-sans); letter-spacing: 0.12em; text-transform: uppercase; color: var(--dim) }

.stars { display: inline-flex; color: #6b5c7c }
header .stars { font-size: clamp(1.4rem, 5vw, 2.4rem) }
.stars :global(svg) { width: 1em; height: 1em }
.won { color: var(--brass) }
.won :global(svg) { fill: currentColor }

.haul { margin: 0.8rem 0 0; font: bold 1.2rem var(--font-heading) }
.excess { margin: 0; font-size: 0.9rem; color: var(--dim) }

.fates { display: flex; flex-wrap: wrap; gap: 1rem 2rem; margin: 1.2rem 0 }
.fates section { margin: 0; padding: 0; border: 0 }
.nothing { margin: 0; color: var(--dim) }
ul { display: flex; flex-wrap: wrap; gap: 0.4rem; margin: 0; padding: 0; list-style: none }

li {
  display: grid;
  justify-items: center;
  align-content: start;
  width: 4.6rem;
  margin: 0;
  padding: 0.5rem 0 0.4rem;
  border-radius: 10px;
  background: rgb(246 234 210 / 0.06);
  line-height: 1.25;
  animation: open 0.45s backwards;
}
li.has-gold { background: rgb(233 180 76 / 0.18); color: #ffd76a }
li svg { width: 3rem; height: 3rem }
li text { font: bold 18px var(--font-heading); fill: var(--ink) }
li strong { font-size: 0.9rem }
li em { font-size: 0.72rem; font-style: normal; color: var(--mint) }
li .wrong { color: var(--alarm) }
small { color: var(--dim) }

.ledger { display: block; margin: 0; font-variant-numeric: tabular-nums }
.ledger div { display: flex; justify-content: space-between; padding: 0.2rem 0; border-top: 1px solid var(--edge) }
.ledger dt, .ledger dd { margin: 0; color: inherit; font-size: inherit }
.ledger small { margin-left: 0.4rem }
.ledger .total { padding-top: 0.5rem; font: bold 1.4rem var(--font-heading); color: var(--brass) }

footer button { flex: 1 1 auto }
footer { display: flex; flex-wrap: wrap; justify-content: end; gap: 0.5rem; margin-top: 1rem }

@keyframes open { from { opacity: 0; transform: translateY(0.6rem) scale(0.85) } }
@media (prefers-reduced-motion: reduce) { li { animation: none } }
