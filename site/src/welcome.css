.welcome { display: grid; gap: 2rem 4rem; align-content: center; align-items: center; max-width: 60rem; min-height: 100dvh; margin-inline: auto; padding: 1.5rem }
@media (width >= 48rem) { .welcome { grid-template-columns: 1fr 24rem } }

.pot-row { --pot-size: clamp(4rem, 9vw, 6rem); justify-content: space-evenly; margin-bottom: .5rem; line-height: 0; box-shadow: 0 calc(var(--pot-size) * -.135) 0 #b98a5e inset }
h1 { font-size: clamp(2rem, 5vw, 2.75rem) }
p { color: var(--muted-foreground); font-size: 1.05rem }
