.facts { display: grid; grid-template-columns: 5.5rem minmax(0, 1fr) 8.5rem 10rem; gap: 0.75rem }
#parts-hint { grid-column: 1 / -1; min-height: 1lh; margin-block: -0.5rem; text-align: end }
.halves { display: grid; grid-template-columns: minmax(0, 1fr) 21rem; gap: 1rem 2rem; align-items: start }
fieldset { display: grid; gap: 0.4rem; min-width: 0; margin: 0 }

.family { display: flex; flex-wrap: wrap; gap: 0.3rem 0.5rem; padding-left: 0.6rem; border-left: 4px solid var(--family) }
.family label { width: 5.5rem; gap: 0; align-content: end; font-size: 0.75rem; overflow-wrap: anywhere }
.family input, .doubles input { height: 1.75rem; min-height: 0 }
#doubles-hint { margin-top: 0.3rem }
.doubles { display: grid; grid-template-columns: repeat(auto-fill, minmax(8rem, 1fr)); gap: 0.4rem 0.5rem }
.doubles label { gap: 0; align-content: end; padding-left: 0.6rem; border-left: 4px solid var(--family); font-size: 0.75rem; overflow-wrap: anywhere }

.homes label { display: flex; align-items: center; gap: 0.5rem; width: auto; padding: 0.4rem 0.6rem; border: 1px solid var(--border); border-radius: var(--radius) }
.homes label:has([type="radio"]:checked) { border-color: var(--foreground) }
.homes small { display: block; white-space: nowrap }
.homes .pin { border: none }
.prospect { margin-left: auto; font-size: 0.8rem; text-align: end }

@media (max-width: 50rem) {
  .facts { grid-template-columns: repeat(2, minmax(0, 1fr)) }
  .halves { grid-template-columns: minmax(0, 1fr) }
  .family label { width: 4rem }
}
