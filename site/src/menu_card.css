.total { color: var(--turmeric); white-space: nowrap }
.dishes { display: grid; grid-template-columns: repeat(auto-fill, minmax(12rem, 1fr)); gap: 0.6rem }

.dish {
  display: grid;
  grid-template-columns: 1fr;
  gap: 0.2rem;
  padding: 0.7rem 0.8rem;
  border: 1px solid var(--line);
  border-radius: 0.6rem;
  background: rgb(255 225 180 / 0.04);
  text-align: left;
}

.dish:hover { background: rgb(255 225 180 / 0.1) }
.current { border-color: var(--turmeric) }
small { color: var(--faint) }
.mix { display: flex; align-items: center; gap: 0.3rem }
.stars { margin-left: auto; color: var(--turmeric); font-size: 1.15rem }
