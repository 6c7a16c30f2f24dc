.teamwork { display: grid; grid-template-columns: minmax(0, 3fr) minmax(0, 2fr); gap: 1.5rem; align-items: start }

.tiles { display: grid; grid-template-columns: repeat(7, minmax(0, 1fr)); gap: 4px }
.tiles > * { grid-area: var(--row) / var(--column); aspect-ratio: 1; min-width: 0 }
.label { display: grid; place-content: center; justify-items: center; gap: 2px; font-size: 1.35rem }
.label small { color: var(--muted-foreground); font-size: 0.7rem }

.tile {
  display: grid;
  place-content: center;
  border-radius: 8px;
  background: color-mix(in oklab, #d61f55 calc(var(--heat) * 100%), #143447);
  color: white;
  font-weight: 600;
  transition: background 0.4s;
}

.tile:hover { box-shadow: 0 0 0 2px #fff6 }
.tile[aria-pressed="true"] { box-shadow: 0 0 0 2px white }
.tile.untested, .corner.untested { background: repeating-linear-gradient(45deg, #ffffff0d 0 4px, transparent 4px 9px); color: var(--muted-foreground) }

.closeup { display: grid; gap: 0.7rem }
.closeup h3 { font-size: 1.15rem }
.corners { display: grid; grid-template-columns: repeat(2, minmax(0, 1fr)); gap: 0.4rem }

.corner {
  display: grid;
  align-content: space-between;
  justify-items: center;
  min-height: 9.5rem;
  padding: 0.45rem;
  border-radius: 8px;
  background: var(--background);
  text-align: center;
}

.corner svg { width: min(5.5rem, 30vw); height: auto; overflow: visible }
.corner b { font-size: 1.3rem; line-height: 1.1 }
.corner small:last-child { color: var(--muted-foreground) }

@media (width < 42rem) {
  .teamwork { grid-template-columns: minmax(0, 1fr) }
  .label small { font-size: 0.6rem }
}
