.carried { display: grid; gap: 0.6rem; padding-top: 1rem; border-top: 1px solid var(--border) }
