.call-lists { max-width: 58rem; margin: 0 auto }
.call-list { padding: clamp(1rem, 3vw, 2rem) }
.call-list > header { align-items: end; padding-bottom: 0.5rem; border-bottom: 2px solid var(--foreground) }
.call-list h2 { font-size: 1.7rem }
hgroup { gap: 0 }
hgroup p { font-size: 0.7rem; letter-spacing: 0.12em; text-transform: uppercase }
p { margin: 0 }
.date { font-weight: 600 }

.order { columns: 13rem; margin: 0; padding: 0; list-style: none; font-size: 0.8rem }
.order li { margin: 0; break-inside: avoid }
time { color: var(--muted-foreground); font-variant-numeric: tabular-nums }

.call-list :global(td) { height: auto; padding-block: 0.2rem; font-size: 0.85rem }

.totals { display: grid; grid-template-columns: auto auto; justify-content: end; gap: 0.1rem 2rem; margin: 0; break-inside: avoid }
.totals > * { margin: 0; font-size: inherit; color: inherit; text-align: end; font-variant-numeric: tabular-nums }
.totals > :nth-last-child(-n + 2) { font-weight: 700 }

@media print {
  .call-lists, .call-list { display: block; max-width: none; padding: 0; border: none }
  .call-list > * + * { margin-top: 0.5rem }
  .call-list + .call-list { break-before: page }
  .call-list :global(td) { padding-block: 0.05rem; font-size: 8.5pt }
  .call-list :global(th button) { margin: 0; padding-inline: 0 }
  .waiting { display: none }
}
