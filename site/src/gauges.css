.gauges {
  grid-area: gauges;
  place-self: start;
  display: grid;
  grid-template-columns: 7rem;
  gap: 0.5rem;
  margin: 0;
  padding: 0.7rem 0.9rem;
}

dt { font-size: 0.68rem; letter-spacing: 0.12em; text-transform: uppercase; color: var(--dim) }
dd { margin: 0; font-size: 1.25rem; font-weight: 700; line-height: 1.2; font-variant-numeric: tabular-nums; white-space: nowrap }
.over dd { color: var(--alarm) }

.fuel dd::after {
  content: "";
  display: block;
  height: 5px;
  margin-top: 3px;
  border-radius: 3px;
  background: linear-gradient(90deg, currentColor var(--fuel), var(--edge) var(--fuel));
}

.route { grid-area: route; display: grid; grid-template-columns: minmax(0, 1fr) 4rem; align-self: start; margin: 0; overflow: hidden }
.route svg { display: block; width: 100%; height: 3.6rem }
.route polygon { fill: #6b3743 }
.route path { stroke-width: 3; stroke-linecap: round; vector-effect: non-scaling-stroke }
.route .dig { stroke: var(--brass) }
.route .depot { stroke: var(--mint) }
.route .craft { stroke: white; stroke-width: 8 }
.route figcaption { display: grid; align-content: center; margin: 0; font-size: 0.68rem; line-height: 1.2; text-align: center; color: var(--dim) }
.route figcaption strong { font-size: 0.85rem; color: var(--cream); font-variant-numeric: tabular-nums }
.route :global(.seam) { grid-column: 1 / -1; padding: 0.15rem; border-bottom: 1px solid var(--edge); font-size: 0.9rem; line-height: 1.3; text-align: center }

/* In a short window, a tall column would push the hooks off the bottom. */
@media (max-height: 640px) { .gauges { grid-template-columns: 5.5rem 5.5rem } }

@media (max-width: 700px) {
  .gauges { place-self: stretch; grid-template-columns: repeat(4, 1fr); padding: 0.35rem 0.7rem }
  dd { font-size: 1rem }
  .route svg { height: 2.6rem }
  .route :global(.seam) { font-size: 0.72rem }
}

@media (max-height: 520px) and (orientation: landscape) {
  .gauges { place-self: start; grid-template-columns: 3.8rem 4.2rem; gap: 0.2rem; padding: 0.35rem 0.5rem }
  dt { font-size: 0.6rem }
  dd { font-size: 0.9rem }
  .route svg { height: 2rem }
  .route :global(.seam) { font-size: 0.72rem }
}

@media (max-width: 700px) and (min-height: 521px) and (max-height: 700px) {
  .gauges { padding-block: 0.15rem 0.25rem }
  dt { line-height: 1.2 }
  .route svg { height: 2rem }
}
