.summary { display: flex; flex-wrap: wrap; gap: 0.25rem 1.75rem; margin: 0 }
dt { font-size: 0.75rem; color: var(--muted-foreground) }
dd { margin: 0; font-size: 1.15rem; font-weight: 600; font-variant-numeric: tabular-nums }

@media (max-width: 30rem) {
  .summary { justify-content: space-between; column-gap: 0.5rem }
  dd { font-size: 0.95rem }
}
