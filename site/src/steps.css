.steps { display: grid; grid-template-columns: repeat(4, 1fr); gap: .375rem; margin: 0; padding: 0; list-style: none }
@container (width < 30rem) { .steps { grid-template-columns: 1fr 1fr } }

li { display: grid; align-content: start; margin: 0; padding: .5rem .625rem; border-top: 3px solid var(--border); border-radius: 0 0 6px 6px; line-height: 1.35 }
.step-kiln { --tone: var(--kiln); --wash: var(--kiln-wash) }
.step-glazing { --tone: var(--glazing); --wash: var(--glazing-wash) }
.step-collecting { --tone: var(--collecting); --wash: var(--collecting-wash) }
.step-title { display: flex; align-items: center; gap: .25rem; color: var(--muted-foreground); font-size: .8rem }
b { font-weight: 600 }

.is-done { border-color: color-mix(in srgb, var(--tone) 45%, transparent) }
.is-current { border-color: var(--tone); background: var(--wash) }
.is-current :is(.step-title, small) { color: var(--tone) }
.is-off { border-top-style: dotted }
:is(.is-done, .is-off) b { color: var(--muted-foreground); font-weight: 400 }
