.advice { display: grid; place-items: center; min-height: 1.6rem; margin: 0; text-align: center; font-size: 1rem }
.controls { display: flex; flex-wrap: wrap; justify-content: center; gap: 0.4rem }
