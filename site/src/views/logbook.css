.given { display: flex; gap: 1rem; align-items: center }
.given .wide-only { color: var(--muted-foreground) }

.swatch {
  display: inline-block;
  min-width: 2.6rem;
  border-radius: 1rem;
  background: color-mix(in oklab, var(--coral) calc(var(--life) * 100%), var(--bone));
  color: #1a0008;
  font-weight: 700;
  text-align: center;
}
