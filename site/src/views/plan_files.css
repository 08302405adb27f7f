.welcome { margin: 0.5rem 0 0; font-size: 0.85rem; color: var(--muted-foreground) }
.welcome button { font-size: inherit }

/* It sits beside the tabs, so that the board doesn't jump when it goes. */
@media (min-width: 62rem) {
  .welcome { position: absolute; right: var(--margin) }
}

@media print {
  p { display: none }
}
