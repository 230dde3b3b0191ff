.levers { display: flex; gap: 0.5rem; align-self: end }
.steer { grid-area: steer }
.lift { grid-area: lift; justify-content: end }

button {
  display: grid;
  place-items: center;
  place-content: center;
  width: 4.4rem;
  height: 4.4rem;
  touch-action: none;
  -webkit-touch-callout: none;
}
.lift button { width: 7rem }
button :global(svg) { width: 1.8rem; height: 1.8rem; pointer-events: none }
.levers button[aria-pressed="true"] { background: var(--brass); color: var(--ink) }

@media (max-width: 700px) and (min-height: 521px) and (max-height: 700px) { button { height: 3.6rem } }
