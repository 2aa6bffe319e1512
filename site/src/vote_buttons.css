.choices { display: flex; flex-wrap: wrap; gap: 0.5rem }
.choices > button { min-height: 2.5rem }
.choices > button:not(.ghost) { flex: 0 1 7.5rem; font-weight: 600 }

.choice-in_favor { --ink: var(--success); --tint: var(--success-soft) }
.choice-against { --ink: var(--destructive); --tint: var(--destructive-soft) }
.choice-abstain { --ink: var(--warning); --tint: var(--warning-soft) }

.choices > button[aria-pressed=true]:not(.ghost) {
  border-color: var(--ink);
  background: var(--tint);
  color: var(--ink);
  box-shadow: inset 0 0 0 1px var(--ink);
}

.division { max-width: none; padding: 1rem; border-radius: var(--radius); background: var(--muted) }

@media (max-width: 40rem) {
  .choices > button:not(.ghost) { flex: 1 1 30%; padding-inline: 0.25rem }
}
