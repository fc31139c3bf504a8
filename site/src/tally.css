.tally,
ol { display: flex; flex-wrap: wrap; align-items: center; justify-content: center; gap: 0.3rem; margin: 0; padding: 0 }
p { margin: 0 0.5rem 0 0; color: var(--faint) }
b { color: var(--cream) }

li { display: flex; width: 2.6rem; height: 1.7rem; margin: 0; border-radius: 0.4rem }
.spare { border: 1px dashed rgb(255 225 180 / 0.35) }
.beat { display: flex; flex: 1; align-items: center; justify-content: center; gap: 2px; min-height: 0; padding: 0; border-radius: inherit }
.beat { background: #54483d; font-weight: 700; transition: scale 0.12s, background 0.12s }
.beat[aria-expanded="true"] { box-shadow: inset 0 0 0 2px var(--turmeric) }
.late { background: #7a2230 }
.sounding { scale: 1.15; background: var(--turmeric); color: var(--ink) }

/* It's as wide as the advice, which it may have to cover. */
.offer { display: flex; align-items: center; justify-content: center; gap: 0.75rem; width: var(--anchor-width); padding: 2px 2px 2px 0.6rem }
.offer { border: 1px solid var(--turmeric); border-radius: 0.6rem; background: #211813; color: var(--cream); line-height: 1.2 }
.offer button { flex: none }

@media (width < 44rem) {
  .offer { justify-content: space-between }
}

@media (pointer: coarse) {
  li { height: 2.6rem }
}
