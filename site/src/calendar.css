.runs { display: flex; flex-wrap: wrap; gap: .375rem; margin: 0; padding: 0; list-style: none }
.runs li { margin: 0; padding: .2rem .6rem; border-radius: 1rem; font-size: .875rem }

.calendar { display: grid; grid-template-columns: repeat(7, 1fr); gap: 3px; text-align: center }
.day { position: relative; display: grid; place-content: center; height: 2.6rem; border-radius: 6px; color: var(--muted-foreground); font-size: .875rem; font-variant-numeric: tabular-nums }
.day i { position: absolute; inset: 1px 0 auto; font-size: .6rem; font-style: normal; font-weight: 600; text-transform: uppercase }
.day :global(svg) { position: absolute; inset: auto 2px 2px auto; width: .8rem; height: .8rem; color: var(--kiln) }
.day[aria-current] { outline: 2px solid var(--foreground); outline-offset: -2px; font-weight: 700 }
.day.past { opacity: .5 }

.day.member, i.member { color: var(--foreground); background: var(--muted) }
.day.glazing, :is(i, li).glazing { color: var(--glazing); background: var(--glazing-wash) }
.day.collecting, :is(i, li).collecting { color: var(--collecting); background: var(--collecting-wash) }
.day.glazing.collecting { color: var(--foreground); background: linear-gradient(135deg, var(--glazing-wash) 50%, var(--collecting-wash) 50%) }
.day.closed, i.closed { color: var(--muted-foreground); background-image: repeating-linear-gradient(135deg, var(--border) 0 1px, transparent 1px 5px) }

.runs-on { font-size: .875rem }

.legend { display: flex; flex-wrap: wrap; gap: .25rem .75rem; color: var(--muted-foreground); font-size: .75rem }
.legend span { display: flex; align-items: center; gap: .3rem }
.legend i { width: .8rem; height: .8rem; border: 1px solid color-mix(in srgb, currentColor 40%, transparent); border-radius: 3px }
.legend :global(svg) { color: var(--kiln) }
