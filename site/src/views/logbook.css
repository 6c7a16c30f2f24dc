.logbook :global(:is(th, td)) { padding-inline: min(0.9rem, 1.2vw) }
.given { display: flex; gap: 1rem; align-items: center }
.names { color: var(--muted-foreground) }

/* A phone has room only for the marks, but a screen reader still needs the names. */
@media (width < 42rem) {
  .names { font-size: 0 }
  .given { gap: 0; font-size: 0.8rem }
  .logbook .swatch { min-width: 2rem }

  /* With each sort arrow under its heading, all five columns fit. */
  .logbook :global(th button) { flex-direction: column; gap: 0; margin-inline: 0; padding-inline: 0 }
}

.swatch {
  display: inline-block;
  min-width: 2.6rem;
  border-radius: 1rem;
  background: color-mix(in oklab, var(--coral) calc(var(--life) * 100%), var(--bone));
  color: #1a0008;
  font-weight: 700;
  text-align: center;
}
