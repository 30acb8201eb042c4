h2, p { margin: 0 }
h2 { outline: none }
.rules { width: min(40rem, 100vw - 2rem); max-width: none; background: var(--cream) }
