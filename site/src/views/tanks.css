.bench {
  display: grid;
  grid-template-columns: 10.5rem minmax(0, 1fr) 19.5rem;
  gap: 1rem 1.5rem;
  align-items: start;
}

.tray { display: grid; gap: 0.5rem }

.tray button {
  display: grid;
  grid-template-columns: auto 1fr;
  gap: 0 0.7rem;
  align-items: center;
  padding: 0.6rem 0.75rem;
  border: 1px solid var(--border);
  border-radius: var(--radius);
  background: var(--card);
  text-align: start;
}

.tray button:hover { border-color: var(--tint) }

.tray button[aria-pressed="true"] {
  border-color: var(--tint);
  background: color-mix(in oklab, var(--tint) 20%, var(--card));
  box-shadow: 0 0 0 1px var(--tint);
}

.tray :global(.mark) { grid-row: span 2; font-size: 1.5rem }
.tray small { color: var(--muted-foreground) }

.tanks > header {
  display: flex;
  flex-wrap: wrap;
  gap: 0.5rem;
  align-items: center;
  justify-content: space-between;
  margin-bottom: 0.9rem;
}

.spotlight { display: grid; gap: 0.4rem; padding: 0.7rem 0.8rem; border-radius: 8px; background: var(--background) }
.spotlight b { display: flex; gap: 0.45rem; align-items: center }
.held { color: var(--tint) }

/* On a narrower screen the tray becomes a row, which stays in reach while the rack scrolls. */
@media (width < 70rem) {
  .bench { grid-template-columns: minmax(0, 1fr) 18rem }

  .tray {
    position: sticky;
    top: 0;
    z-index: 1;
    grid-column: 1 / -1;
    grid-template-columns: repeat(7, minmax(0, 1fr));
    gap: min(0.5rem, 0.8vw);
  }

  .tray button { grid-template-columns: minmax(0, 1fr); justify-items: center; padding: 0.45rem 0 }
  .tray :global(.mark) { grid-row: auto }

  /* Whatever is scrolled into view, as by the keyboard's focus, has to clear the tray. */
  .tanks, .bench > :not(.tray) :global(button) { scroll-margin-top: 6.5rem }
}

@media (width < 50rem) {
  .bench { grid-template-columns: minmax(0, 1fr) }
  .tray b { font-size: min(0.8rem, 2.5vw); font-weight: 500 }
  .tray small span { display: none }
}
