.call-lists { max-width: 58rem; margin: 0 auto }
.call-list { padding: clamp(1rem, 3vw, 2rem) }
.call-list > header { align-items: end; padding-bottom: 0.5rem; border-bottom: 2px solid var(--foreground) }
.call-list h2 { font-size: 1.7rem }
hgroup { gap: 0 }
hgroup p { font-size: 0.7rem; letter-spacing: 0.12em; text-transform: uppercase }
p { margin: 0 }
.date { font-weight: 600 }

.order { columns: 13rem; margin: 0; padding: 0; list-style: none; font-size: 0.8rem }
.order li { margin: 0; break-inside: avoid }
time { color: var(--muted-foreground); font-variant-numeric: tabular-nums }

.call-list :global(td) { height: auto; padding-block: 0.2rem; font-size: 0.85rem }

/* A list with doubles or extras has up to fourteen columns, so each takes only the room it needs. */
.call-lists:has(:global(.itemized)) { max-width: 76rem }
.call-list :global(.itemized) { margin-inline: 0; padding-inline: 0 }
.call-list :global(.itemized table) { table-layout: auto; width: 100%; min-width: 0 !important }
.call-list :global(.itemized :is(th, td)) { width: auto !important; min-width: 0; padding-inline: 0.35rem }
.call-list :global(.itemized td.wrap) { overflow-wrap: anywhere; min-width: 6.5em }
.call-list :global(td[data-label="Total"]) { font-weight: 700 }

/* From this width down the table draws each player as a card, and here their figures go in a grid. */
@media screen and (max-width: 48rem) {
  .call-list :global(.itemized tbody tr:has(td[data-label])) { display: grid; grid-template-columns: repeat(auto-fill, minmax(4.25rem, 1fr)); gap: 0.3rem 0.4rem }
  .call-list :global(.itemized td[data-label]) { display: block; min-width: 0; margin: 0; padding: 0; line-height: 1.3; font-size: 0.8rem; text-align: start; white-space: normal; overflow-wrap: anywhere }
  .call-list :global(.itemized td[data-label]::before) { position: static; float: none; display: block; width: auto; margin: 0; font-size: 0.7rem; font-weight: 400 }
  .call-list :global(.itemized td:is(.wrap, [data-label="Total"])) { grid-column: span 2 }
  .call-list :global(.itemized td[data-label="Chair"]) { grid-column: 1 / -1; font-size: 0.9rem }
  .call-list :global(.itemized td[data-label="Chair"]::before) { display: none }
  .call-list :global(.itemized td[data-label="Call"]) { grid-column: 1 }
  .call-list :global(.itemized td:empty), .call-list :global(.itemized tr::before), .call-list :global(.itemized tr::after) { display: none }
}

.totals { display: grid; grid-template-columns: auto auto; justify-content: end; gap: 0.1rem 2rem; margin: 0; break-inside: avoid }
.totals > * { margin: 0; font-size: inherit; color: inherit; text-align: end; font-variant-numeric: tabular-nums }
.totals > :nth-last-child(-n + 2) { font-weight: 700 }

@media print {
  .call-lists, .call-list { display: block; max-width: none; padding: 0; border: none }
  .call-list > * + * { margin-top: 0.5rem }
  .call-list + .call-list { break-before: page }
  .call-list :global(td) { padding-block: 0.05rem; font-size: 8.5pt }
  .call-list :global(th button) { margin: 0; padding-inline: 0 }
  .call-lists:has(:global(.itemized)) { max-width: none }
  .call-list :global(.itemized :is(th, td)) { padding-inline: 2pt }
  .call-list :global(.itemized:has(th:nth-child(11)) :is(th, td, button)) { font-size: 7pt }
  /* A length only takes a second line if the sums leave it no room. */
  .call-list :global(.itemized td:is([data-label="Playing"], [data-label="Idle"], [data-label="Paid for"])) { width: 5.4em !important; white-space: normal }
  .call-list :global(.itemized th svg) { display: none }
  .waiting { display: none }
}
