.check { display: grid; grid-template-columns: minmax(0, 12rem) 1fr; gap: 1rem; align-items: center }

.predictions { width: 100%; height: auto }
.predictions rect { fill: var(--background) }
.predictions circle { fill: var(--primary-text); opacity: 0.85; transition: cx 0.6s }
.predictions text { fill: var(--muted-foreground); font-size: 7px; text-anchor: middle }
.band { fill: var(--good); opacity: 0.1 }
.diagonal { stroke: var(--good); stroke-width: 0.5; stroke-dasharray: 2 2 }

.miss { display: grid; gap: 0.15rem }
.miss small { color: var(--muted-foreground); line-height: 1.3 }
.miss b { font-family: var(--font-heading); font-size: 2.4rem; line-height: 1 }
.close b { color: var(--good) }
.advice { min-height: 2lh }

.estimates { display: flex; flex-wrap: wrap; gap: 0.35rem; margin: 0; padding: 0; list-style: none }
.estimates li { margin: 0; padding: 0.15rem 0.6rem; border: 1px solid var(--border); border-radius: 1rem; font-size: 0.82rem }
.estimates .doubtful { border-color: currentColor; border-style: dashed; color: var(--sun) }
