.reef { display: grid; grid-template-columns: minmax(0, 1fr); gap: 1rem }

.scene { position: relative; overflow: hidden; border-radius: 14px }
.scene hgroup { position: absolute; top: 19%; left: 2rem; right: 1rem; text-shadow: 0 1px 10px #04202e }
.scene h2 { font-size: clamp(1.4rem, 3.2vw, 2.5rem) }
.scene p { color: var(--foreground) }
.crate { color: #10202b }
.crate rect { fill: var(--tint) }

.loaded { border-color: var(--tint); background: color-mix(in oklab, var(--tint) 14%, var(--background)) }
.cards :global(select) { padding-inline: 0.35rem 1.55rem; font-size: 0.78rem }
label { font-size: 0.875rem }
