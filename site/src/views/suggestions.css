.suggestions { display: grid; grid-template-columns: minmax(0, 1fr); gap: 0.4rem; outline: none }
header { display: flex; flex-wrap: wrap; align-items: center; justify-content: space-between; gap: 0.25rem }
h2 { margin: 0; font-size: 1.15rem }

.suggestion {
  padding: 0.6rem 0.7rem;
  border: 1px solid var(--border);
  border-radius: var(--radius);
  background: var(--card);
  overflow-wrap: anywhere;
}

h3 { margin: 0; font-size: 0.875rem; line-height: 1.3; text-wrap: pretty }
h3 :global(svg) { width: 0.85em; height: 0.85em; margin-right: 0.35em; vertical-align: -0.05em; color: var(--alarm); stroke-width: 3.5 }
p { margin: 0.2rem 0 0; font-size: 0.78rem; line-height: 1.35 }
.detail { color: var(--muted-foreground) }
footer { display: flex; flex-wrap: wrap; align-items: center; justify-content: space-between; gap: 0.25rem 0.5rem; margin-top: 0.45rem; font-size: 0.85rem }
footer button { max-width: 100%; height: auto; white-space: normal }
