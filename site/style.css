@import "stet/look";

/* The build works out the page's colors from this one, which is fired terracotta. */
@palette { color: #b4532a; gray: warm }

:root {
  --font-heading: "Iowan Old Style", "Palatino Linotype", Palatino, Georgia, serif;
  --font-size: 15px;
  --radius: 10px;

  /* Each kind of day has one color everywhere, with a pale wash to go behind it. */
  --kiln: light-dark(#a2431c, #f3a47f);
  --kiln-wash: light-dark(#fbe7db, #43251a);
  --glazing: light-dark(#1f5f94, #93c5f0);
  --glazing-wash: light-dark(#d3e5f7, #1a3145);
  --collecting: light-dark(#1f6a52, #8ad6ba);
  --collecting-wash: light-dark(#d2eddc, #17382d);
}

h2 { font-family: var(--font-heading); font-size: 1.2rem }
main section { border-top-color: var(--border) }
.list > li { align-items: center }
.list h3 { margin: 0 }

.account-link { display: flex; align-items: center; gap: .5rem; color: inherit; text-decoration: none }
@media (40rem <= width < 64rem) {
  .shell > header { flex-wrap: wrap }
  .shell > header nav svg, .account-link .wide-only { display: none }
}
.weekdays { display: grid; grid-template-columns: repeat(auto-fill, minmax(8.5rem, 1fr)); gap: .5rem }
.short-form { max-width: 30rem }
.form-dialog { width: 32rem }
.form-dialog > h2 { margin-bottom: 1rem; overflow-wrap: anywhere }
.field-pair { display: grid; grid-template-columns: repeat(auto-fit, minmax(11rem, 1fr)); gap: 1rem; align-items: start }

.with-aside { display: grid; gap: 1.5rem; align-items: start; margin-top: 1.5rem }
@media (width < 40rem) {
  .stats dt + dd { font-size: 1.25rem }
  .stats > :last-child { grid-column: 1 / -1 }
}
.with-aside > aside:empty { display: none }
@media (width >= 60rem) { .with-aside:has(> aside:not(:empty)) { grid-template-columns: minmax(0, 1fr) 21rem } }

.banner { display: flex; flex-wrap: wrap; align-items: center; gap: .75rem; padding: .75rem 1rem; border-radius: var(--radius); background: var(--muted) }
.banner > p { flex: 1 1 14rem }

.pot-row { display: flex; justify-content: center; align-items: end }
.small-pots { --pot-size: 2rem }

.date-tile { flex: none; width: 4.5rem; padding: .4rem 0; border-radius: var(--radius); text-align: center; line-height: 1.25 }
.date-tile small { display: block; color: inherit }
.date-tile.bisque { color: var(--kiln); background: var(--kiln-wash) }
.date-tile.glaze { color: var(--glazing); background: var(--glazing-wash) }
.badges { display: flex; flex-wrap: wrap; gap: .25rem; margin: .25rem 0 0 }
.for-glazing { color: var(--glazing); background: var(--glazing-wash) }
.for-collecting { color: var(--collecting); background: var(--collecting-wash) }
.own-pieces { color: var(--primary-text); font-size: .875rem }
h3 > .muted { font: 400 .875rem var(--font-sans) }

.sign-in { width: 100%; max-width: 24rem; margin-inline: auto }
.signed-out { visibility: hidden }
.sign-in-again { width: 26rem; border: 0; background: none; box-shadow: none }
.sign-in-again[open] { display: grid; gap: 1rem }
.sign-in-again > .row { order: -1 }
.sign-in-again::backdrop { background: var(--background) }
fieldset[name=code] { display: contents }
