.gradients { position: absolute; width: 0; height: 0 }

.coral path {
  fill: none;
  stroke-linecap: round;
  transition: stroke var(--bloom-time, 0.4s) ease var(--bloom-delay, 0s);
}

/* The lag matters most halfway, so a bleached coral is all white and a restored one is all pink. */
.branches {
  --patch: calc(var(--life) - 4 * var(--lag) * var(--life) * (1 - var(--life)));
  stroke: color-mix(in oklab, var(--coral) calc(var(--patch) * 100%), var(--bone));
}

.lanterns {
  stroke: color-mix(in oklab, #ffd45e calc(var(--life) * 100%), var(--bone));
  stroke-width: calc(3.4px + 1.2px * var(--life));
}

.halo {
  opacity: calc(var(--life) * var(--life));
  transition: opacity var(--bloom-time, 0.4s) ease var(--bloom-delay, 0s);
}
