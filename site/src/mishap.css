.mishap { display: grid; justify-items: center; gap: 0.4rem; max-width: 30rem; padding: 0.9rem 1.2rem; text-align: center }
h2 { margin: 0; font-size: 1.6rem; color: var(--alarm) }
p { margin: 0 }
.row { justify-content: center; margin-top: 0.3rem }

@media (max-width: 700px) and (min-height: 521px) and (max-height: 700px) {
  .mishap { gap: 0.1rem; padding: 0.3rem 0.5rem 0.4rem; font-size: 0.8rem; line-height: 1.25 }
  h2 { font-size: 1.1rem; line-height: 1.2 }
  .row { margin-top: 0.1rem }
}
