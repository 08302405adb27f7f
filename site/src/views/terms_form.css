.terms { display: grid; gap: 0.6rem }
section { display: grid; gap: 0.6rem; padding: 0.9rem 1rem; border: 1px solid var(--border); border-radius: var(--radius); background: var(--card) }
h2 { margin: 0; font-size: 1.15rem }
p { margin: 0; font-size: 0.8rem; color: var(--muted-foreground) }
.input span { white-space: nowrap }
