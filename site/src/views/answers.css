h3 { font-size: 1rem }

.cards li { grid-template-rows: auto auto 1fr; align-content: stretch }
.truth { font-size: 0.875rem }
.truth strong { display: block; color: var(--tint) }

.guess, .lessons li { display: grid; grid-template-columns: auto 1fr; gap: 0.4rem; margin: 0 }
.guess { color: var(--sun); font-size: 0.8rem }
.guess :global(svg), .lessons :global(svg) { margin-top: 0.2em; color: var(--sun) }
.guess.right, .right :global(svg) { color: var(--good) }

.lessons { display: grid; gap: 0.4rem; margin: 0; padding: 0; font-size: 0.92rem }
