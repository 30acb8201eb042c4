h2, p { margin: 0 }
.challenge { background: var(--cream) }
textarea { overflow-wrap: anywhere }
