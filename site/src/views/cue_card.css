.cue { position: relative; display: flex; flex: 1; flex-wrap: wrap; align-items: center; gap: 0.1rem 0.25rem; min-width: 0 }
.title { width: 100%; overflow: hidden; font-size: 0.85rem; text-overflow: ellipsis; white-space: nowrap }
.title b { font-weight: 600 }
.title small, .time { font-size: 0.7rem; color: var(--muted-foreground); font-variant-numeric: tabular-nums }
.time { flex: 1; white-space: nowrap }
.notes { display: flex; flex-wrap: wrap; gap: 0.15rem; width: 100%; margin-top: 0.1rem }
.badge { font-size: 0.7rem; white-space: normal }

.pin, .open { position: absolute; top: 0; right: 0; display: flex; width: auto; padding: 0.15rem; font-size: 0.7rem; color: var(--muted-foreground); background: var(--card) }
.open { opacity: 0 }
.cue:hover .open, .open:focus-visible { opacity: 1 }

.forces { display: inline-flex; gap: 1px; vertical-align: middle }

.forces span {
  min-width: 0.9rem;
  height: 0.9rem;
  border-radius: 2px;
  font-size: 0.6rem;
  font-weight: 700;
  line-height: 0.9rem;
  letter-spacing: -0.03em;
  text-align: center;
  color: var(--on-family);
  background: var(--family, var(--empty-seat));
}
