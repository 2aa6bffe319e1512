.outcome { padding: 0.25rem 0.7rem; font-size: 0.9rem; font-weight: 600 }
