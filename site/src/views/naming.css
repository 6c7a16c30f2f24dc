select { width: 100%; min-width: 0; color: var(--muted-foreground); font-size: 0.875rem }
select.named { border-color: var(--tint); color: var(--foreground) }

.tally { display: grid; grid-template-columns: 1fr 1fr; gap: 0.35rem; margin: 0; padding: 0; list-style: none }

.tally li {
  display: flex;
  gap: 0.3rem;
  justify-content: space-between;
  margin: 0;
  padding: 0.25rem 0.55rem;
  border-radius: 6px;
  background: var(--muted);
  color: var(--muted-foreground);
  font-size: 0.78rem;
}

.tally b { white-space: nowrap }
.tally .full { color: var(--good) }
.tally .over { color: var(--sun) }

@media (width < 20rem) {
  .tally { grid-template-columns: 1fr }
}
