.lab-grid { display: grid; grid-template-columns: 23rem minmax(0, 1fr); gap: 1rem 2rem; margin-top: 0.6rem }
section { display: grid; grid-template-columns: minmax(0, 1fr); gap: 0.6rem; align-content: start }
h3 { font-size: 1rem }

.counts { display: flex; flex-wrap: wrap; gap: 0.3rem 0.9rem; margin: 0; padding: 0; font-size: 0.875rem }
.counts li { display: flex; gap: 0.35rem; align-items: center; margin: 0 }
.counts .sign { width: 1.25rem }

.picture { max-width: 23rem }
.picture > div { display: grid; grid-template-columns: repeat(10, minmax(0, 1fr)) }
.picture button { display: block; min-width: 0; min-height: 0; padding: 4px; border-radius: 8px }
.picture button:hover { background: var(--accent) }
.picture button[aria-selected="true"] { box-shadow: inset 0 0 0 2px var(--foreground) }

.sign { display: grid; place-items: center; aspect-ratio: 1; color: var(--background) }
.sign :global(svg) { width: 70%; height: auto; stroke-width: 3 }
.solved { border-radius: 50%; background: var(--good) }
.misled { border-radius: 2px; box-shadow: inset 0 0 0 2px; color: var(--sun) }
.unsure { color: var(--muted-foreground) }
.unsure :global(svg) { width: 100%; stroke-width: 1.5 }

.chosen :global(.cards) { grid-template-columns: repeat(4, minmax(0, 1fr)) }

@media (width < 66rem) {
  .chosen :global(.cards) { grid-template-columns: repeat(2, minmax(0, 1fr)) }
}

@media (width < 48rem) {
  .lab-grid { grid-template-columns: minmax(0, 1fr) }
}

@media (width < 20rem) {
  .chosen :global(.cards) { grid-template-columns: minmax(0, 1fr) }
}
