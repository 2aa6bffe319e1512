.carried { display: grid; gap: 0.6rem; padding-top: 1rem; border-top: 1px solid var(--border) }
.for-all { display: grid; gap: 0.6rem; padding: 1rem; border-radius: var(--radius); background: var(--muted) }
.for-all p { margin: 0 }
