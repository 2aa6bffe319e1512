.group { gap: 0.75rem; margin-bottom: 1rem }
.meeting { position: relative; display: flex; flex-wrap: wrap; align-items: center; gap: 0.5rem 1rem }
.meeting:hover { border-color: var(--ring) }
.meeting > div { flex: 1 1 18rem; display: grid; gap: 0.15rem }
h3 { font: 600 1.3rem/1.3 var(--font-heading) }
h3 a { color: inherit; text-decoration: none }

/* The title's link covers the whole card. */
h3 a::after { content: ""; position: absolute; inset: 0 }
