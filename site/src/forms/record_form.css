.line { display: grid; grid-template-columns: 5.5rem minmax(0, 1fr); gap: 0.75rem }
fieldset { display: grid; gap: 0.5rem }
.link { justify-self: start }
