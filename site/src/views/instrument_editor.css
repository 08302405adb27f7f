.doubles { display: grid; gap: 0.4rem; min-width: 0; margin: 0 }
.doubles > div { display: grid; grid-template-columns: minmax(0, 1fr) auto; gap: 0.4rem }
.doubles > button { justify-self: start }
