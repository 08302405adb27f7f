@import "stet/look";

@palette { color: #8a5a14; gray: warm; buttons: ink }

:root {
  --font-heading: "Iowan Old Style", "Palatino Linotype", Palatino, Georgia, "Liberation Serif", serif;
  --radius: 8px;
  --margin: clamp(0.75rem, 1.5vw, 2rem);
  --paper: light-dark(#f6f2ea, #141210);
  --empty-seat: light-dark(#e9e4da, #35302a);
  --on-family: light-dark(#fff, #141210);
  /* Red is kept for what needs attention, so no family has it. */
  --alarm: light-dark(#c62f1e, #ff7a66);
}

[data-family="woodwind"] { --family: light-dark(#35804a, #74c48a) }
[data-family="brass"] { --family: light-dark(#a87000, #e8b544) }
[data-family="percussion"] { --family: light-dark(#5f5a55, #b5aea6) }
[data-family="keys"] { --family: light-dark(#12808a, #58c7cf) }
[data-family="voices"] { --family: light-dark(#9249a8, #d297e3) }
[data-family="strings"] { --family: light-dark(#3a62a8, #86abee) }

h2 { font-family: var(--font-heading) }
dialog h2 { font-size: 1.35rem }
.pair { display: grid; grid-template-columns: repeat(2, minmax(0, 1fr)); gap: 0.75rem; align-items: start }
main { position: relative; max-width: 110rem; margin: 0 auto; padding: 0.25rem var(--margin) 3rem }
[role="tabpanel"] { margin: 0; padding-top: 0.75rem }

.screen { display: grid; grid-template-columns: minmax(0, 1fr); gap: 0.75rem }
.toolbar { display: flex; flex-wrap: wrap; align-items: center; justify-content: space-between; gap: 0.5rem }
.key { display: flex; flex-wrap: wrap; gap: 0.1rem 0.9rem; margin: 0; padding: 0; list-style: none; font-size: 0.75rem; color: var(--muted-foreground) }
.key li { display: flex; align-items: center; gap: 0.3rem; margin: 0 }

.sheet { display: grid; grid-template-columns: minmax(0, 1fr); gap: 0.75rem; padding: 0.9rem 1rem; border: 1px solid var(--border); border-radius: var(--radius); background: var(--card) }
.sheet > header { display: flex; flex-wrap: wrap; align-items: center; justify-content: space-between; gap: 0.5rem }
.sheet tr { --row-background: var(--card) }
.sheet h2 { margin: 0; font-size: 1.15rem }

.rates { display: grid; grid-template-columns: minmax(0, 28rem) minmax(0, 52rem); gap: 1.5rem; align-items: start }

@media (max-width: 60rem) {
  .rates { grid-template-columns: minmax(0, 1fr) }
}

@media screen {
  /* Whatever takes the focus is kept clear of the masthead. */
  html { scroll-padding-top: 6rem }
  html, body { background: var(--paper) }
}

@media (max-width: 30rem) {
  [role="tablist"] { justify-content: space-between; gap: 0.5rem }
  [role="tab"] { font-size: 0.8rem }
}

@media print {
  main, [role="tabpanel"] { padding: 0 }
  .toolbar, [role="tablist"] { display: none }
}
