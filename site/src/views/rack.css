/* Sizes are in hundredths of the rack's width, so the whole rack scales as one picture. */
.rack { container-type: inline-size; position: relative; aspect-ratio: 100 / 76.5 }

.tank, .plank { --row-height: 25.5cqw; position: absolute; top: calc(var(--row) * var(--row-height)) }

.tank {
  left: calc(1.2cqw + var(--column) * 24.8cqw);
  width: 23.2cqw;
  overflow: hidden;
  border-radius: 1.2cqw 1.2cqw 0.4cqw 0.4cqw;
  background: #081c29;
  box-shadow: 0 0 0 1px #5fa9c255;
  transition: box-shadow 0.15s, top 0.5s ease, left 0.5s ease;
}

.tank:has(button:hover) { box-shadow: 0 0 0 2px color-mix(in oklab, var(--tint) 55%, transparent) }
.rack .tank.holds { box-shadow: 0 0 0 2px var(--tint) }
.tank button { position: absolute; inset: 0; width: 100%; background: none; outline-offset: -3px }

/* Forced colors drop shadows, and would give a border to each button that isn't pressed. */
@media (forced-colors: active) {
  .tank.holds { outline: 3px solid Highlight }
  .tank button { border: 0 }
}

/* The color comes back slowly, and one tank after another. */
.grown .tank { --bloom-time: 1.6s; --bloom-delay: calc(var(--turn) * 70ms) }

.score {
  position: absolute;
  bottom: 3.6cqw;
  left: 50%;
  translate: -50%;
  padding: 0 1.2cqw;
  border-radius: 1.2cqw 1.2cqw 0 0;
  background: #081c29;
  font-size: max(2.3cqw, 12px);
  font-weight: 700;
  line-height: 1.35;
}

.caption {
  display: flex;
  align-items: center;
  justify-content: space-between;
  height: 3.8cqw;
  padding: 0 1cqw;
  font-size: 1.9cqw;
}

.caption b { color: var(--muted-foreground); font-size: max(1.7cqw, 8px) }

.plank {
  inset-inline: 0;
  margin-top: 21.3cqw;
  height: 2.4cqw;
  border-radius: 0.5cqw;
  background: linear-gradient(#7b5d45 18%, #523d2e 18%);
  box-shadow: 0 0.7cqw 1cqw #0006;
  color: #f3e3cd;
  font-size: max(1.35cqw, 7px);
  font-weight: 600;
  letter-spacing: 0.14em;
  line-height: 2.8cqw;
  text-align: center;
  text-transform: uppercase;
}
