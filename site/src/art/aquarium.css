.aquarium { display: block; width: 100%; height: auto }
.glass { fill: #0d2f42 }
.sand { fill: #3f6572 }
.rock { fill: #22404f }
.glint { stroke: #fff3; stroke-width: 2; stroke-linecap: round }

.gear { fill: var(--tint); stroke-linecap: round; animation: arrive 0.25s }
.shadow { fill: #0b0a2e; opacity: 0.3 }
.facet { fill: #fff; opacity: 0.35 }
.glow { opacity: 0.16 }
.chill rect { fill-opacity: 0.7; stroke: #fff; stroke-width: 1 }
.foot { fill: none; stroke: #f3e3c4; stroke-width: 2 }
.whorl { fill: none; stroke: #6d4a22; stroke-width: 1.2 }

.current path {
  fill: none;
  stroke: var(--tint);
  stroke-width: 1.8;
  stroke-dasharray: 22 26;
  opacity: 0.8;
  animation: flow 1.6s linear infinite;
}

.plankton path { stroke: var(--tint); stroke-width: 3.2; animation: drift 3s ease-in-out infinite alternate }

@keyframes arrive { from { opacity: 0 } }
@keyframes flow { to { stroke-dashoffset: -48 } }
@keyframes drift { to { transform: translate(3px, -4px) } }
