.bar, .swatch { print-color-adjust: exact }
.bar { display: flex; height: 0.75rem; overflow: hidden; border-radius: 0.25rem; background: var(--accent) }
.tally { height: 1.25rem }

.present { background: var(--chart-1) }
.part-in_favor { background: var(--success-mark) }
.part-against { background: var(--destructive-fill) }
.part-abstain { background: light-dark(#e3b341, #c99a2e) }
.part-absent { background: var(--accent) }

.legend { display: grid; grid-template-columns: repeat(auto-fit, minmax(8rem, 1fr)); gap: 0.75rem; margin: 0 }
.legend dt { display: flex; align-items: center; gap: 0.4rem; color: var(--muted-foreground) }
.legend dd { margin: 0; font-size: 1.2rem; font-weight: 600; overflow-wrap: anywhere }
.legend small { display: inline; font-size: 0.8rem; font-weight: 400 }
.swatch { width: 0.65rem; height: 0.65rem; border-radius: 2px }

.quorum { display: grid; gap: 0.6rem }
.gauge { position: relative }
.mark { position: absolute; inset-block: -0.25rem; inset-inline-start: 0; border-inline-end: 2px solid }
