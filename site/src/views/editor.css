.editor.roomy { width: 54rem; max-width: calc(100vw - 1.5rem) }
form { max-width: none }
footer { display: flex; justify-content: end; gap: 0.5rem }
.remove { margin-right: auto; color: var(--alarm) }
