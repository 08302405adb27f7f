.gains { display: flex; flex-wrap: wrap; gap: 0.5rem 2rem; margin: 0 }
dt { font-size: 1.15rem; font-weight: 600; color: var(--foreground) }
dd { margin: 0; color: var(--muted-foreground); font-variant-numeric: tabular-nums }
.moves { max-height: 40vh; margin: 0; padding: 0; overflow-y: auto; list-style: none; font-size: 0.85rem }
.moves li { display: flex; justify-content: space-between; gap: 1rem; margin: 0; padding: 0.3rem 0; border-top: 1px solid var(--border) }
.moves span { color: var(--muted-foreground); text-align: end }
footer { display: flex; justify-content: end; gap: 0.5rem }
