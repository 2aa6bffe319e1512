.resolution { display: grid; gap: 0.4rem; flex: 1; min-width: 0 }
.title { display: flex; gap: 1rem; align-items: start; justify-content: space-between }
.title > .row { flex: none; gap: 0.25rem }
hgroup { display: grid; gap: 0.1rem; min-width: 0 }
h3 { font: 600 1.3rem/1.3 var(--font-heading) }
p { margin: 0 }

.ordinal {
  color: var(--primary-text);
  font-size: 0.72rem;
  font-weight: 600;
  letter-spacing: 0.07em;
  text-transform: uppercase;
}
