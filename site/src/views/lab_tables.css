.figures :global(:is(th, td)) { padding-inline: min(0.6rem, 1.6vw) }
.figures :global(td) { white-space: normal }
.figures :global(b) { display: flex; gap: 0.4rem; align-items: center }
.plans { margin-top: 0.6rem }
