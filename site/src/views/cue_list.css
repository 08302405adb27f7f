.cue-list { max-width: 64rem; margin: 0 auto }
.players { display: inline-flex; align-items: center; gap: 0.4rem }
.players > span { min-width: 1.5rem }
