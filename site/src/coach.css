.coach { grid-area: coach; display: grid; justify-items: center; gap: 0.5rem }

.notices { display: grid; justify-items: center; gap: 0.3rem }
.notices p { margin: 0; padding: 0.35rem 0.9rem; text-align: center; text-wrap: balance }
.notices strong { color: var(--brass) }
.touchdown { color: var(--mint); font-size: 0.85rem }

/* On an upright phone the notices cover the sky, and not the ground. In flight their place is
   kept, so that the picture needn't move each time that they come. */
@media (max-width: 700px) and (min-height: 521px) {
  .coach { grid-template-rows: 1fr; gap: 0.25rem }
  .notices { align-self: start; align-content: start; gap: 0.15rem }
  .notices:not(:has(.touchdown)) { min-height: 2.4rem }
}

@media (max-width: 700px) and (min-height: 521px) and (max-height: 700px) {
  .notices p { padding: 0.15rem 0.5rem; border-radius: 10px; font-size: 0.8rem; line-height: 1.25 }
}

@media (max-height: 520px) and (orientation: landscape) {
  .coach { align-content: space-between; gap: 0.2rem }
  .notices p { padding: 0.15rem 0.6rem; font-size: 0.72rem; line-height: 1.25 }
}
