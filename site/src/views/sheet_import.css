.import { width: 44rem; max-width: calc(100vw - 1.5rem) }
form { max-width: none }
textarea { height: 12rem; field-sizing: fixed; font: 0.8rem/1.5 ui-monospace, monospace; tab-size: 12 }
fieldset { display: flex; flex-wrap: wrap; gap: 0.4rem 1.5rem; margin: 0 }
[role="status"] { display: grid; gap: 0.4rem }
p { margin: 0 }
footer { display: flex; justify-content: end; gap: 0.5rem }
footer .ghost { margin-right: auto }
