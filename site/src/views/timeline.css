h2 small { margin-left: 0.3rem; font: 0.85rem var(--font-sans); letter-spacing: 0; color: var(--muted-foreground) }
header p { margin: 0; font-size: 0.85rem }

.scroller { overflow-x: auto }
.chart { --names: 7.5rem; --figure: 4.75rem; position: relative; min-width: 50rem; font-size: 0.78rem }
.ruler, .lane { display: grid; grid-template-columns: var(--names) minmax(0, 1fr) var(--figure) var(--figure); align-items: center }
.lane { height: 1.3rem }
.lane:hover, .lane:hover .name { background: var(--muted) }
.name { position: sticky; left: 0; z-index: 1; background: var(--card); overflow: hidden; text-overflow: ellipsis; white-space: nowrap }
.figure { text-align: end; white-space: nowrap; font-variant-numeric: tabular-nums }
.track { position: relative; grid-column: 2; height: 100% }

.ruler { align-items: end; height: 3.7rem; margin-bottom: 0.3rem; color: var(--muted-foreground) }
time { position: absolute; top: 0; padding-left: 0.25rem; border-left: 1px solid var(--input); line-height: 1rem }

.slot {
  position: absolute;
  inset-block: 1.3rem 0;
  overflow: hidden;
  padding: 0.2rem 0.15rem;
  border-right: 2px solid var(--card);
  border-radius: 3px;
  font-size: 0.66rem;
  line-height: 1rem;
  text-overflow: ellipsis;
  white-space: nowrap;
  background: var(--muted);
}

.slot b { display: block; color: var(--foreground); letter-spacing: -0.03em }

.stretch { position: absolute; inset-block: 3px; border-right: 2px solid transparent; background-clip: padding-box }
.playing { background-color: var(--family, var(--muted-foreground)) }
.idle { background-image: repeating-linear-gradient(135deg, var(--alarm) 0 1px, transparent 1px 4px); opacity: 0.6 }
.released { background-image: linear-gradient(var(--family, var(--muted-foreground)) 0 0); background-size: 100% 2px; background-position: center; background-repeat: no-repeat; opacity: 0.4 }

.backdrop { position: absolute; inset: 3.9rem calc(2 * var(--figure)) 0 var(--names); pointer-events: none }
.backdrop span { position: absolute; inset-block: 0 }
.pause { background: var(--empty-seat) }
.overrun { border-left: 2px solid var(--alarm); background: color-mix(in srgb, var(--alarm) 15%, transparent) }

.key i { width: 1.4rem; height: 0.7rem }

@media print {
  .chart { min-width: 0; print-color-adjust: exact }
  .sheet { break-inside: avoid }
}
