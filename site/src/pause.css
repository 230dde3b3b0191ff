.pause { width: min(48rem, 100% - 1.5rem); max-width: none }
h2 { margin: 0 0 0.8rem; font-size: 1.8rem; color: var(--brass) }
h3 { margin: 1rem 0 0.2rem; font-size: 1.1rem; color: var(--brass) }
p { margin: 0 }
.help { display: grid; grid-template-columns: repeat(auto-fit, minmax(min(17rem, 100%), 1fr)); gap: 0 2.5rem }
.weights { display: flex; justify-content: space-between; margin: 0.4rem 0; padding: 0; list-style: none; font-size: 0.9em; text-align: center }
.weights li { margin: 0 }
.weights strong { display: block; color: var(--brass) }
