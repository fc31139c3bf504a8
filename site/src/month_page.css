header { display: flex; align-items: center; justify-content: space-between; margin: 0 }
h3 { margin: 0; font-size: 1rem }

/* Four weeks are as high as six, so the arrows stay put as the months go by. */
.days { display: grid; grid-template: auto / repeat(7, minmax(0, 1fr)); grid-auto-rows: 1fr; gap: 2px; height: 17.5rem; text-align: center }
small { color: var(--faint) }

.day,
.to-come { display: grid; place-content: center; gap: 0; padding: 0; line-height: 1.15; text-align: center }
.to-come { color: #7d6e5d }
.day { border: 1px solid transparent; border-radius: 0.4rem; background: rgb(255 225 180 / 0.04) }
.day:hover { background: rgb(255 225 180 / 0.1) }
.day[aria-current] { background: rgb(255 193 69 / 0.18); font-weight: 700 }
.day.current { border-color: var(--turmeric) }
.earned { color: var(--faint); font-size: 0.68rem; font-weight: 400 }
.some { color: var(--turmeric) }
