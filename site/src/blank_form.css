p { margin: 0; overflow-wrap: anywhere }
article, .ending { break-inside: avoid }
.choice { display: grid; flex: 0 1 9rem; gap: 0.25rem; font-weight: 600 }
.box { height: 2.25rem; border: 1px solid }
.line { margin-top: 3.5rem; padding-top: 0.25rem; border-top: 1px solid }

@media print { .controls { display: none } }
