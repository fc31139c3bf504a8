@import "stet/look";

@palette { color: #ffc145; gray: warm }

:root {
  --font-heading: "Rockwell", "Roboto Slab", Georgia, "DejaVu Serif", serif;
  --turmeric: #ffc145;
  --cream: #f7ecd7;
  --ink: #2a1a05;
  --faint: #bfae98;
  --raw: #a9d1ff;
  --cooked: #74d68f;
  --burned: #ff7a6b;
  --line: rgb(255 225 180 / 0.14);
}

/* The buttons would move if the scrollbar came and went, or the page scrolled to follow a heap. */
html { overflow-y: scroll; overflow-anchor: none; scrollbar-color: #54483d #150f0d }

.stall {
  background: radial-gradient(ellipse at 50% 40%, #3a2114, #150f0d 75%);
  color: var(--cream);
}

/* The stall's striped awning. */
.stall::before {
  content: "";
  display: block;
  height: 22px;
  background: repeating-linear-gradient(90deg, #9c2233 0 40px, #e9a426 40px 80px);
  mask: radial-gradient(20px 22px at 50% 0, #000 97%, #0000) 0 0 / 40px 100%;
}

.stall > header,
.stall > main {
  max-width: calc(var(--board) + var(--two-panels));
  margin-inline: auto;
  padding: 0.6rem 1.25rem;
}

.stall > header { display: flex; align-items: center; justify-content: space-between; gap: 0.5rem }
.tools { display: flex; gap: 0.25rem }
h1 { margin: 0; font-size: 1.5rem }
h1 span { color: var(--turmeric); white-space: nowrap }

.stall > main {
  display: grid;
  grid-template: "ticket stove heaps" / minmax(0, 1fr) var(--board) minmax(0, 1fr);
  gap: 1.5rem;
  align-items: start;
}

.stove { grid-area: stove; display: grid; grid-template-columns: minmax(0, 1fr); gap: 0.6rem }

canvas {
  display: block;
  margin-inline: auto;
  aspect-ratio: 1;
  border-radius: 4.7%;
  box-shadow: 0 1rem 3rem rgb(0 0 0 / 0.6);
  cursor: grab;
  touch-action: none;
  user-select: none;
}

canvas.aiming { cursor: pointer }

/* A stroke's tooltip opens over the buttons, so it lets clicks through. */
.tip { pointer-events: none }

dialog { width: min(46rem, 100vw - 1.5rem); max-width: none; background: #211813 }
.dialog-top { display: flex; align-items: start; justify-content: space-between }
.dialog-top h2 { margin: 0; color: var(--turmeric); font: 700 1.4rem var(--font-heading) }

@media (width < 66rem) {
  .stall > main { grid-template: "stove ticket" auto "stove heaps" 1fr / var(--board) minmax(0, 22rem); justify-content: center }
}

/* On a phone, the ticket is split so that the griddle is on the first screen. */
@media (width < 44rem) {
  h1 { font-size: 1.05rem; line-height: 1.15 }

  /* The title always takes two lines, or a tenth star could wrap it and move the buttons. */
  h1 span { display: block }

  .stall > header,
  .stall > main { padding: 0.35rem 0.6rem }

  .stall > main { grid-template: "heading heading" "stove stove" "recipe checks" "heaps heaps" / minmax(0, 1.1fr) minmax(0, 1fr); gap: 0.7rem 0.5rem; align-items: stretch }
}

/* The griddle's size. --board is its column's width, which is what the rest of the page leaves. */
:root {
  --bars: 13rem; /* The header above it, and the advice, the buttons and the tally below. */
  --one-panel: 21rem; /* A ticket that's wide enough to read, with a gap and the page's padding. */
  --two-panels: 41rem; /* The ticket on one side and the heaps on the other. */
  --finger: 44px;

  /* A low window scrolls rather than cramp the griddle, and a huge one doesn't blow it up. */
  --least-board: 22rem;
  --most-board: 52rem;
  --panels: var(--two-panels);
  --board: clamp(var(--least-board), min(100dvh - var(--bars), 100vw - var(--panels)), var(--most-board));
}

/* The griddle fills its column, unless it wouldn't all be on the screen, with a little to spare. */
canvas { width: min(100%, 100svh - 1rem, var(--leaving-room-to-scroll, 100%)) }

/* The heaps go under the ticket. These are tablets and sideways phones, so the limits are lower. */
@media (width < 66rem) {
  :root { --panels: var(--one-panel); --least-board: 18rem; --most-board: 44rem }
}

/* On a phone the column is the whole page, and a finger on the griddle can't scroll. So it leaves a
   finger's room above and below, or at each side instead if that lets it stay nearer --least-board. */
@media (width < 44rem) {
  canvas {
    --with-room-above: calc(100svh - 2 * var(--finger));
    --with-room-beside: min(100% - 2 * var(--finger), var(--least-board));
    --leaving-room-to-scroll: max(var(--with-room-above), var(--with-room-beside));
  }
}
