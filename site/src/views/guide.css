.briefing { margin: 0.25rem 0 1.1rem }
.briefing h2 { font-size: clamp(1.3rem, 2.3vw, 1.8rem) }
.briefing p { max-width: 56rem; min-height: 2lh; margin-top: 0.2rem; color: var(--muted-foreground) }

.help[open] { display: grid; gap: 0.8rem; width: 38rem }
.help h2 { outline: none }
.help h3 { font-size: 1rem }
.help ol { display: grid; gap: 0.5rem; margin: 0 }
.help li { margin: 0 }
