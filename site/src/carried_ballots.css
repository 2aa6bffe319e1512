.carried { display: grid; gap: 0.6rem; padding-top: 1rem; border-top: 1px solid var(--border) }
.for-all { display: grid; gap: 0.6rem; padding: 1rem; border: 1px solid var(--primary-text); border-radius: var(--radius) }
.for-all p { margin: 0 }
