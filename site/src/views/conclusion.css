.cards li { gap: 0.25rem }
.answer { font-size: 0.875rem }

.grade { display: flex; gap: 0.4rem; align-items: center; font-size: 0.8rem }
.right { color: var(--good) }
.open { color: var(--muted-foreground) }
.wrong { color: var(--sun) }
