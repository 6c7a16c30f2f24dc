.warnings { display: grid; gap: 0.5rem; font-size: 0.85rem }

.warnings > div {
  display: grid;
  grid-template-columns: auto 1fr;
  gap: 0.55rem;
  padding: 0.6rem 0.7rem;
  border-radius: 8px;
  background: color-mix(in oklab, var(--tone) 12%, transparent);
}

.caution { --tone: var(--sun) }
.clear { --tone: var(--good) }
.warnings b, .warnings :global(svg) { color: var(--tone) }
.warnings :global(svg) { margin-top: 0.2em }

.web { display: grid; grid-template-columns: 8.5rem 1fr; gap: 0.75rem; align-items: center; margin: 0 }
.web > svg { width: 100%; height: auto }
.web line { stroke: #ffffff17; stroke-width: 1; transition: stroke 0.3s }
.web line.testable { stroke: var(--primary-text); stroke-width: 1.5 }
.web line.earlier { stroke: #7fa6b8 }
.web circle { fill: var(--background); stroke: var(--border) }
.web g { color: var(--tint) }
.web figcaption { margin: 0; color: var(--muted-foreground); font-size: 0.8rem }
.web b { display: block; color: var(--foreground); font-size: 1.05rem }

@media (width < 20rem) {
  .web { grid-template-columns: minmax(0, 1fr) }
}
