header { position: relative; display: block; padding: 0.6rem 0.75rem 0.5rem }
button { position: absolute; top: 0.4rem; right: 0.3rem; color: var(--muted-foreground) }
h2 { margin: 0 1.5rem 0 0; font-size: 1.15rem; overflow-wrap: anywhere }
p { margin: 0; font-size: 0.75rem; font-variant-numeric: tabular-nums }
p:not(.danger, .cost) { color: var(--muted-foreground) }
.cost { font-size: 1.1rem; font-weight: 600 }
.cost, .hired, .room, .clash, .passed { text-align: center }

.gauge { height: 4px; margin: 0.45rem 0 0.25rem; border-radius: 2px; background: var(--empty-seat) }
.gauge div { height: 100%; border-radius: inherit; background: var(--muted-foreground); transition: width 0.3s }
.gauge.over div { background: var(--alarm) }
