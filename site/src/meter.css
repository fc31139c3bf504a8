.swatch { flex: none; width: 0.9rem; height: 0.9rem; border-radius: 50%; box-shadow: 0 0 0 1px rgb(0 0 0 / 0.3) }
.swatch-roti { background: #ecbd6e; border-radius: 3px }
.swatch-egg { background: radial-gradient(#ffb81f 38%, #fffaf0 42%) }
.swatch-leek { background: radial-gradient(#dff5c4 40%, #4f9d34 44%) }
.swatch-carrot { background: radial-gradient(#ffc680 22%, #f57c16 26%) }
.swatch-chili { background: #e02a2a; border-radius: 0 90% }

.meter { display: flex; gap: 2px }
.meter i { width: 9px; height: 11px; border: 1px solid; border-radius: 2px; opacity: 0.6 }
.meter .reached { background: currentColor; opacity: 1 }
.step-raw { color: var(--raw) }
.step-cooked { color: var(--cooked) }
.step-burned { color: var(--burned) }
