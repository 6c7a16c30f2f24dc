.strip {
  display: grid;
  grid-template-columns: 8.2rem minmax(0, 1fr) 5.2rem 10rem;
  gap: 0 1rem;
  align-items: center;
  padding-block: 2px;
  border-top: 1px solid #ffffff12;
}

.heading { border: 0; color: var(--muted-foreground); font-size: 0.75rem }
.heading .plot { height: 20px }
.heading text { fill: currentColor; text-anchor: middle }
.legend { display: flex; gap: 0.6rem }
.legend i { font-style: normal }
.legend i::before { content: "● "; color: #6d8a99 }
.legend .with::before { color: var(--foreground) }

.shelf { --tint: #f5a3b5 }
#strip-top, #strip-sunny { border-color: var(--border); border-top-width: 3px }
#strip-sunny { padding-top: 0.5rem }
#strip-sunny .name { grid-column: span 2 }

.name { display: flex; gap: 0.5rem; align-items: center; font-size: 0.92rem }
.name :global(.mark) { font-size: 1.2rem }
.verdict { grid-area: 1 / 4 }
.difference { text-align: end; white-space: nowrap; font-variant-numeric: tabular-nums }
.difference small, small.difference { color: var(--muted-foreground) }
.tangle { grid-area: 2 / 2 / 3 / -1; color: var(--sun) }

.plot { display: block; width: 100%; height: 44px; overflow: visible }
.grid { stroke: #ffffff12 }
.gap { stroke: var(--tint); stroke-width: 3 }
.having { color: var(--tint) }
.lacking { color: #6d8a99 }
.plot circle { fill: currentColor; opacity: 0.7; transition: cx 0.4s }
.mean { stroke: color-mix(in oklab, currentColor, white 45%); stroke-width: 2.5; stroke-linecap: round }

/* On a phone, each plot gets a line to itself. */
@media (width < 42rem) {
  .strip { grid-template-columns: minmax(0, 1fr) auto 9.3rem; gap: 0.2rem 0.5rem; padding-block: 0.45rem }
  .strip .plot { grid-area: 2 / 1 / 3 / -1; width: calc(100% - 1rem); margin-inline: 0.5rem }
  .name { gap: 0.3rem; font-size: 0.85rem }
  .verdict { grid-area: 1 / 3 }
  .tangle { grid-area: 3 / 1 / 4 / -1 }
}

/* On a small phone, or with large text, so does each verdict. A difference that has no room beside
   its name goes under it. */
@media (width < 24rem) {
  .strip { display: flex; flex-wrap: wrap }
  .difference { margin-inline-start: auto }
  .verdict { width: 100% }
  .strip .plot, .tangle { order: 1 }
}
