.stage { display: block; width: 100%; max-height: 7.5rem; margin-top: 0.3rem }
rect { fill: var(--empty-seat) }
circle { fill: var(--family, var(--empty-seat)); stroke: transparent; stroke-width: 0.22; transition: fill 0.4s, stroke 0.4s }
circle.once { fill: var(--card); stroke: var(--alarm); r: 0.33px }

.key { display: flex; flex-wrap: wrap; gap: 0.1rem 0.9rem; margin: 0; padding: 0; list-style: none; font-size: 0.75rem; color: var(--muted-foreground) }
.key li { display: flex; align-items: center; gap: 0.3rem; margin: 0 }
.key i { width: 0.65rem; height: 0.65rem; border-radius: 50%; background: var(--family, none) }
.key i.once { border: 2px solid var(--alarm) }
