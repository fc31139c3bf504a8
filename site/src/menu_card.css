.total { color: var(--turmeric); white-space: nowrap }
.dishes { display: grid; grid-template-columns: repeat(auto-fill, minmax(12rem, 1fr)); gap: 0.6rem }

.dish,
.today {
  display: grid;
  grid-template-columns: 1fr;
  gap: 0.2rem;
  padding: 0.7rem 0.8rem;
  border: 1px solid var(--line);
  border-radius: 0.6rem;
  background: rgb(255 225 180 / 0.04);
  text-align: left;
}

.dish:hover,
.today:hover { background: rgb(255 225 180 / 0.1) }
.current { border-color: var(--turmeric) }
small { color: var(--faint) }
.mix { display: flex; align-items: center; gap: 0.3rem }
.stars { margin-left: auto; color: var(--turmeric); font-size: 1.15rem }

.daily { display: grid; grid-template-columns: repeat(auto-fit, minmax(min(18rem, 100%), 1fr)); gap: 0.8rem 1.5rem; align-items: start }
.lead { display: grid; gap: 0.6rem }
.today { padding: 0.9rem 1rem; background: rgb(255 193 69 / 0.12) }
.today b { font: 700 1.2rem/1.2 var(--font-heading) }
.date { color: var(--turmeric); font-size: 0.85rem }

dl { display: grid; grid-template-columns: 1fr 1fr; gap: 0.6rem; margin: 0 }
dl div { display: block; padding: 0.4rem 1rem }
dt { color: var(--faint); font-size: 0.85rem }
dd { margin: 0; color: var(--turmeric); font: 700 1.3rem var(--font-heading) }

hgroup { display: flex; align-items: baseline; justify-content: space-between }
hgroup h3,
hgroup p { margin: 0 }
