.ticket { grid-area: ticket; rotate: -0.8deg; filter: drop-shadow(0 0.6rem 1rem rgb(0 0 0 / 0.5)) }
.paper { padding: 0.9rem 1.1rem; background: var(--cream); color: var(--ink) }
.paper + .paper { margin-top: -1px; border-top: 2px dashed #d3c19e }

.heading { border-radius: 4px 4px 0 0 }
h2 { margin: 0.1rem 0 0.4rem; color: #8c1c2c; font: 700 1.35rem/1.15 var(--font-heading) }
p { clear: both; margin: 0; font-size: 0.95rem }

small,
h3 { color: #735c3a; font: 700 0.72rem var(--font-sans); letter-spacing: 0.07em; text-transform: uppercase }
h3 { display: flex; justify-content: space-between; margin: 0 0 0.5rem }

ul { display: grid; gap: 0.35rem; margin: 0; padding: 0; list-style: none; font-size: 0.95rem }
li { display: flex; align-items: center; gap: 0.5rem; margin: 0 }
.time { margin-left: auto }
.met { color: #19692f; font-weight: 600 }

/* The mask tears the bottom edge. */
.checks {
  padding-bottom: 1.6rem;
  mask: conic-gradient(from -45deg at bottom, #000 90deg, #0000 0) 0 0 / 14px 100%;
}

@media (width < 44rem) {
  .ticket { display: contents }
  .paper { padding: 0.6rem 0.7rem; border-radius: 6px }
  .paper + .paper { margin: 0; border: 0 }
  .heading { grid-area: heading }
  .recipe { grid-area: recipe }
  .checks { grid-area: checks; align-content: start; mask: none }
  small { float: right; line-height: 1.6rem }
  .dated { display: block; float: none; line-height: 1 }
  h2 { margin-bottom: 0.15rem; font-size: 1.15rem }
  h3 { letter-spacing: 0; font-size: 0.68rem }

  p,
  ul { font-size: 0.875rem }
}
