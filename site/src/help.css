.rules { display: grid; grid-template-columns: repeat(auto-fit, minmax(16rem, 1fr)); gap: 1.1rem 2rem }
.rules h3 { margin: 0 0 0.2rem; color: var(--turmeric) }
p { color: var(--cream) }
.rules p { margin: 0 }
.whole-row { grid-column: 1 / -1 }
