.cue-list { max-width: 64rem; margin: 0 auto }
.players { display: inline-flex; align-items: center }
.players > span { min-width: 2rem }
