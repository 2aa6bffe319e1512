.heading { --gap: 0.6rem }
h1 { font-size: clamp(1.6rem, 4vw, 2.1rem) }
.body { display: grid; grid-template-columns: minmax(0, 1fr); gap: 2rem; align-items: start }

@media screen and (min-width: 60rem) {
  .body { grid-template-columns: minmax(0, 1fr) 21rem }
}

@media print {
  aside, .body :global([role=tablist]) { display: none }
}
