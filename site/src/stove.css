/* Undo and Start over stay put, however long the advice is and whichever buttons follow them. */
.advice { display: grid; place-content: center; height: 1.6rem; margin: 0; text-align: center; font-size: 1rem; line-height: 1.2 }
.counter { display: grid; grid-template-columns: minmax(0, 1fr); gap: inherit }
.controls { display: flex; flex-wrap: wrap; justify-content: end; gap: 0.4rem }
.start-over { margin-inline-end: auto }

@media (width < 66rem) {
  .advice { height: 2.6rem }
}
