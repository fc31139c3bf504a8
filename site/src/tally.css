.tally,
ol { display: flex; flex-wrap: wrap; align-items: center; justify-content: center; gap: 0.3rem; margin: 0; padding: 0 }
p { margin: 0 0.5rem 0 0; color: var(--faint) }
b { color: var(--cream) }

li { display: flex; align-items: center; justify-content: center; gap: 2px; width: 2.6rem; height: 1.7rem; margin: 0; border-radius: 0.4rem }
.spare { border: 1px dashed rgb(255 225 180 / 0.35) }
.beat { background: #54483d; font-weight: 700; transition: scale 0.12s, background 0.12s }
.late { background: #7a2230 }
.sounding { scale: 1.15; background: var(--turmeric); color: var(--ink) }
