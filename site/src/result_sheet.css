.verdict h2 { font-size: 1.5rem }
.decision { break-inside: avoid }
.outcome { padding: 0.25rem 0.7rem; font-size: 0.9rem; font-weight: 600 }
