.piece { container-type: inline-size; display: grid; gap: .75rem; padding: 1rem }
.piece > header { display: flex; flex-wrap: wrap; align-items: center; gap: .5rem .75rem; margin: 0; padding: 0 }
.piece > header > .row { margin-inline-start: auto; --gap: .25rem }
.piece-title { flex: 1 1 9rem; min-width: 0; overflow-wrap: anywhere }
h3 { margin: 0; font: 600 1.2rem var(--font-heading) }
small { color: var(--muted-foreground) }
