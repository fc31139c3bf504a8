@import "stet/look";

@palette { color: #ffc145; gray: warm }

:root {
  --font-heading: "Rockwell", "Roboto Slab", Georgia, "DejaVu Serif", serif;
  --turmeric: #ffc145;
  --cream: #f7ecd7;
  --ink: #2a1a05;
  --faint: #bfae98;
  --raw: #a9d1ff;
  --cooked: #74d68f;
  --burned: #ff7a6b;
  --line: rgb(255 225 180 / 0.14);
  --finger: 44px;
  --board: clamp(22rem, min(100dvh - 13rem, 100vw - 41rem), 52rem);
}

/* The buttons would move if the scrollbar came and went, or the page scrolled to follow a heap. */
html { overflow-y: scroll; overflow-anchor: none; scrollbar-color: #54483d #150f0d }

.stall {
  background: radial-gradient(ellipse at 50% 40%, #3a2114, #150f0d 75%);
  color: var(--cream);
}

/* The stall's striped awning. */
.stall::before {
  content: "";
  display: block;
  height: 22px;
  background: repeating-linear-gradient(90deg, #9c2233 0 40px, #e9a426 40px 80px);
  mask: radial-gradient(20px 22px at 50% 0, #000 97%, #0000) 0 0 / 40px 100%;
}

.stall > header,
.stall > main {
  max-width: calc(var(--board) + 41rem);
  margin-inline: auto;
  padding: 0.6rem 1.25rem;
}

.stall > header { display: flex; align-items: center; justify-content: space-between; gap: 0.5rem }
.tools { display: flex; gap: 0.25rem }
h1 { margin: 0; font-size: 1.5rem }
h1 span { color: var(--turmeric); white-space: nowrap }

.stall > main {
  display: grid;
  grid-template: "ticket stove heaps" / minmax(0, 1fr) var(--board) minmax(0, 1fr);
  gap: 1.5rem;
  align-items: start;
}

.stove { grid-area: stove; display: grid; grid-template-columns: minmax(0, 1fr); gap: 0.6rem }

canvas {
  display: block;
  width: 100%;
  max-width: calc(100svh - 1rem);
  margin-inline: auto;
  aspect-ratio: 1;
  border-radius: 4.7%;
  box-shadow: 0 1rem 3rem rgb(0 0 0 / 0.6);
  cursor: grab;
  touch-action: none;
  user-select: none;
}

canvas.aiming { cursor: pointer }

/* A stroke's tooltip opens over the buttons, so it lets clicks through. */
.tip { pointer-events: none }

dialog { width: min(46rem, 100vw - 1.5rem); max-width: none; background: #211813 }
.dialog-top { display: flex; align-items: start; justify-content: space-between }
.dialog-top h2 { margin: 0; color: var(--turmeric); font: 700 1.4rem var(--font-heading) }

@media (width < 66rem) {
  :root { --board: clamp(18rem, min(100dvh - 13rem, 100vw - 21rem), 44rem) }
  .stall > main { grid-template: "stove ticket" auto "stove heaps" 1fr / var(--board) minmax(0, 22rem); justify-content: center }
}

/* On a phone, the ticket is split so that the griddle is on the first screen. */
@media (width < 44rem) {
  :root { --board: 100vw }
  h1 { font-size: 1.05rem; line-height: 1.15 }

  /* The title always takes two lines, or a tenth star could wrap it and move the buttons. */
  h1 span { display: block }

  .stall > header,
  .stall > main { padding: 0.35rem 0.6rem }

  .stall > main { grid-template: "heading heading" "stove stove" "recipe checks" "heaps heaps" / minmax(0, 1.1fr) minmax(0, 1fr); gap: 0.7rem 0.5rem; align-items: stretch }

  /* A finger on the griddle can't scroll, so there's room for one above or below it, or else beside it. */
  canvas { width: clamp(min(18rem, 100% - 2 * var(--finger)), 100svh - 2 * var(--finger), 100%) }
}
