.part { display: grid; grid-template-columns: minmax(0, 1fr); gap: 0.6rem; align-content: start; margin-top: 0.6rem }
.part h3 { font-size: 1rem }
.own p { font-size: 0.92rem }

.method { max-width: 62rem }
.method b { color: var(--foreground) }
.overlooked { padding: 0.6rem 0.7rem; border-radius: 8px; background: color-mix(in oklab, var(--sun) 12%, transparent) }

.tables { display: grid; grid-template-columns: 23rem minmax(0, 38rem); gap: 0.8rem 2rem }

@media (width < 56rem) {
  .tables { grid-template-columns: minmax(0, 1fr) }
}
