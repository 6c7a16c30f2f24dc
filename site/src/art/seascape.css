.seascape { display: block; width: 100%; height: auto; min-height: 17rem; aspect-ratio: 1200 / 420 }
.sky { fill: #123a55 }
.rays { opacity: 0.35 }

.boat { animation: bob 3s ease-in-out infinite alternate }
.hull { fill: #f2e9d8 }
.cabin { fill: #e2566f }
.window { fill: #bfe9f5 }

/* The color spreads out from under the boat. */
.bank :global(.coral) {
  --coral: hsl(calc(344 + var(--hue)) 100% 62%);
  --bloom-time: 2s;
  --bloom-delay: calc(var(--distance) * 1.8s);
}

.depth-0 { opacity: 0.55 }
.depth-0 .ground { fill: #1b6f86 }
.depth-1 { --bone: #a9bfc2 }
.depth-1 .ground { fill: #10455d }
.depth-2 .ground { fill: #082537 }

.fish {
  transform-origin: 600px 0;
  animation:
    swim calc(var(--seconds) * 1s) linear calc(var(--seconds) * var(--head-start) * -1s) infinite,
    appear 2s 1.2s backwards;
  /* This is where it rests for someone who has asked for less motion. */
  transform: translateX(calc(var(--head-start) * 1200px));
}

.leftward { scale: -1 1 }
.kind-0 { fill: #ffd45e }
.kind-1 { fill: #6fd6ff }
.kind-2 { fill: #ff9d5c }
.stripe { fill: none; stroke: #fffc; stroke-width: 2.2 }
.fish circle { fill: #082537 }

@keyframes bob { from { transform: rotate(-1deg) } to { transform: rotate(1deg) translateY(2px) } }
@keyframes swim { from { transform: translateX(-40px) } to { transform: translateX(1240px) } }
@keyframes appear { from { opacity: 0 } }
