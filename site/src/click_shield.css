/* A double tap on it mustn't zoom the page. */
.shield { position: fixed; translate: -50% -50%; touch-action: manipulation }
