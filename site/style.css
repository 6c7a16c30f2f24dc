@import "stet/look";

@palette { color: #ff6b8b }

:root {
  --font-heading: "Iowan Old Style", "Palatino Linotype", Palatino, Georgia, serif;
  --radius: 10px;
  --coral: #ff3d71;
  --bone: #e9e7df;
  --sun: #ffd977;
  --good: #6fe3b4;
}

/* The page is always under water, so its surfaces are deep blue whatever the device prefers. */
:root:has(.dark) {
  --background: #061722;
  --card: #0c2433;
  --popover: #102c3e;
  --muted: #102c3e;
  --secondary: #153448;
  --accent: #17384d;
  --border: #1f4459;
  --input: #587f93;
  --foreground: #ecf5f7;
  --muted-foreground: #9dbac7;
}

body {
  min-height: 100dvh;
  background: radial-gradient(90rem 34rem at 50% -8rem, #0f4258, transparent) no-repeat var(--background);
}

.page { max-width: clamp(80rem, 160vh, 96rem); margin-inline: auto; padding: 0 1.5rem 2rem; background: none }
:where(.page) :where(h1, h2, h3, p) { margin: 0 }

.page h2 { font-family: var(--font-heading) }

.masthead { display: flex; flex-wrap: wrap; gap: 0.25rem min(2rem, 3vw); align-items: center; padding-block: 1rem }
.masthead [role="tab"] { padding-inline: 1px; font-size: 1rem }
.masthead h1 { font-size: 1.55rem; font-weight: 600 }
.masthead h1 i { color: var(--primary-text); font-weight: 400 }
.reef-number { padding: 0.15rem 0.75rem; border: 1px solid var(--input); border-radius: 1rem; white-space: nowrap }

.panel {
  display: grid;
  grid-template-columns: minmax(0, 1fr);
  gap: 0.8rem;
  align-content: start;
  padding: 1rem 1.1rem 1.1rem;
  border: 1px solid var(--border);
  border-radius: 14px;
  background: var(--card);
}

.panel > header { display: flex; flex-wrap: wrap; gap: 0.5rem 1rem; align-items: center; justify-content: space-between }
.panel h2 { font-size: 1.35rem }
.hint { color: var(--muted-foreground); font-size: 0.85rem }
.damaged { margin-bottom: 1rem }
.tools { --gap: 0.4rem }

/* There's a card for each treatment, and one for the sunny shelf. */
.cards { display: grid; grid-template-columns: repeat(8, minmax(0, 1fr)); gap: 0.5rem; margin: 0; padding: 0; list-style: none }

:where(.cards li) {
  display: grid;
  gap: 0.5rem;
  align-content: start;
  margin: 0;
  padding: 0.6rem 0.5rem;
  border: 1px solid var(--border);
  border-radius: var(--radius);
  background: var(--background);
}

.cards b { display: flex; gap: 0.4rem; align-items: center }
.cards b .mark { font-size: 1.2rem }

/* An element with a treatment's name as its class has that treatment's color in --tint. */
.shade { --tint: #b7a2ff }
.current { --tint: #52b9ff }
.snails { --tint: #dcb47a }
.plankton { --tint: #8ae57f }
.minerals { --tint: #ff9d5c }
.chill { --tint: #b5f5f7 }
.moonlight { --tint: #fbee8c }
.sun { --tint: var(--sun) }

.mark { display: inline-flex; color: var(--tint) }
.mark svg { width: 1em; height: 1em }
.mix { display: inline-flex; gap: 0.3em; vertical-align: middle }
.mix .blank { width: 1em; height: 1em; background: radial-gradient(#ffffff2e 0.1em, transparent 0.14em) }

@media (width < 75rem) {
  .cards { grid-template-columns: repeat(4, minmax(0, 1fr)) }
}

@media (width < 42rem) {
  .page { padding-inline: 0.75rem }
  .masthead h1 { font-size: 1.35rem }
  .masthead { display: grid; grid-template-columns: minmax(0, 1fr) auto }
  .masthead .tools { grid-area: 1 / 2; justify-self: end }
  .panel { padding-inline: 0.75rem }
  .cards { grid-template-columns: repeat(2, minmax(0, 1fr)) }
}

/* On a small phone, or with large text, rows wrap so that nothing is out of sight. */
@media (width < 20rem) {
  .masthead > :has([role="tab"]), .reef-number { grid-column: 1 / -1 }
  .page [role="tablist"] { flex-wrap: wrap; gap: 0 0.75rem }
  .segmented { flex-wrap: wrap; max-width: 100% }
  .page button { max-width: 100%; white-space: normal }
  .cards { grid-template-columns: minmax(0, 1fr) }
}

/* Forced colors drop shadows and tints, so whatever is picked is filled with the system's own color.
   A tank's button lies over its picture, so rack.css outlines the tank instead. */
@media (forced-colors: active) {
  .plain:is([aria-pressed="true"], [aria-selected="true"]):not(.tank *) {
    forced-color-adjust: none;
    border-color: Highlight !important;
    background: Highlight !important;

    &, * { box-shadow: none !important; color: HighlightText !important }
    * { background: none !important }
  }
}

@media (prefers-reduced-motion: reduce) {
  *, ::before, ::after { animation: none !important; transition: none !important }
}
