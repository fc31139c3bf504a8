.heaps { grid-area: heaps; display: grid; gap: 0.5rem; max-height: calc(var(--board) + 6rem); overflow-y: auto }
h2 { margin: 0; color: var(--faint); font: 700 0.72rem var(--font-sans); letter-spacing: 0.07em; text-transform: uppercase }

.heap {
  display: grid;
  grid-template-columns: 2.1rem 1fr;
  padding: 0.55rem 0.7rem;
  border: 1px solid var(--line);
  border-radius: 0.6rem;
  background: rgb(0 0 0 / 0.25);
}

.hot { border-color: #a8441a; background: rgb(160 50 12 / 0.22) }
.hot .place { color: #ff9a55 }
h3 { margin: 0; color: inherit; font: 700 0.95rem/1.4 var(--font-sans) }

ul { margin: 0; padding: 0; list-style: none }
li { display: grid; grid-template-columns: auto 1fr 64px 2.9rem; align-items: center; gap: 0.35rem; margin: 0 }
b { font-weight: 500; white-space: nowrap }
small { font-size: 0.75rem; text-align: right }
.is-raw { color: var(--raw) }
.is-cooked { color: var(--cooked) }
.is-burned { color: var(--burned) }

.legend { margin: 0.3rem 0 0; color: var(--faint); font-size: 0.8rem; line-height: 1.9 }
.legend span { margin-right: 0.25rem; padding: 0.1rem 0.4rem; border-radius: 1rem; font-size: 0.75rem; font-weight: 700; white-space: nowrap }
.tag-raw { background: #cfe6ff; color: #12283f }
.tag-cooked { background: #1f7a3d; color: #fff }
.tag-last { background: var(--turmeric); color: var(--ink) }
.tag-burned { background: #000; color: var(--burned) }

@media (width < 66rem) {
  .heaps { max-height: none }
}
