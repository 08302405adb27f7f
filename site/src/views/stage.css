.stage { display: block; width: 100%; max-height: 7.5rem; margin-top: 0.3rem }
rect { fill: var(--empty-seat) }
circle { fill: var(--family, var(--empty-seat)); stroke: transparent; stroke-width: 0.22; transition: fill 0.4s, stroke 0.4s }
circle.once { fill: var(--card); stroke: var(--alarm); r: 0.33px }

.key i { width: 0.65rem; height: 0.65rem; border-radius: 50%; background: var(--family, none) }
.key i.once { border: 2px solid var(--alarm) }
