.updates { display: grid; gap: 1rem; max-height: 26rem; margin: 0; padding: 0; overflow-y: auto; list-style: none; font-size: .875rem; overflow-wrap: anywhere }
.updates li { display: grid; gap: .15rem; margin: 0 }
.updates b { font-weight: 600 }
.updates :is(small, p) { margin: 0; color: var(--muted-foreground) }
