.verdict { border-top: 3px solid var(--primary) }
.verdict h2 { font: 600 1.7rem/1.3 var(--font-heading) }
.decision { break-inside: avoid }
.disabled-holders ul { margin-block: 0.25rem 0; overflow-wrap: anywhere }
.form-record ol { margin: 0; overflow-wrap: anywhere }
.form-record { break-inside: auto }
