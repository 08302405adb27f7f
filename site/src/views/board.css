.board { display: grid; grid-template-columns: minmax(0, 1fr) 19rem; grid-template-rows: auto 1fr; gap: 0.5rem 1rem; align-items: start }
.sessions { display: grid; grid-template-columns: repeat(auto-fit, minmax(13.5rem, 1fr)); gap: 0.6rem }
aside { grid-area: 1 / 2 / 3; display: grid; grid-template-columns: minmax(0, 1fr); gap: 1rem }

.session {
  display: flex;
  flex-direction: column;
  min-width: 0;
  max-width: 30rem;
  border: 1px solid var(--border);
  border-radius: var(--radius);
  background: var(--card);
}

.cues { flex: 1; align-content: start; gap: 3px; min-height: 3rem; padding: 0.3rem }
.cues > :global(li) { gap: 0; padding: 0.25rem 0.4rem 0.3rem 0; border-radius: 5px }

.cues > :global(li:has(.burden)) { border-color: var(--alarm) }

.cues:not(:has(:global(li)))::before { content: "Drag cues here"; margin: auto; padding: 0.6rem; font-size: 0.8rem; text-align: center; color: var(--muted-foreground) }

.tray h2 { margin: 0 0 0.35rem; font-size: 1.15rem }
.tray .cues { max-height: 45vh; overflow-y: auto; border: 1px dashed var(--input); border-radius: var(--radius) }

@media (max-width: 50rem) {
  .board { grid-template-columns: minmax(0, 1fr) }
  aside { grid-area: auto }
  /* The sessions go sideways, so that the suggestions aren't forty cues down. */
  .sessions { display: flex; overflow-x: auto; scroll-snap-type: x proximity }
  .session { flex: 1 0 16rem; scroll-snap-align: start }
}
