@import "stet/look";

@palette { color: #cf2e4e; gray: warm }

:root {
  --radius: 0.75rem;
  --font-heading: "Iowan Old Style", "Palatino Linotype", Georgia, "DejaVu Serif", serif;
  --parade: light-dark(#cf2e4e, #e8476a);
  --gold: light-dark(#f0b419, #d9a21b);
  --on-errand: light-dark(#fff, #1b1512);
}

.north { --half: light-dark(#a9d3fa, #1f4b78) }
.south { --half: light-dark(#ffdc7a, #6d5210) }
.errand-0 { --errand: light-dark(#7440c9, #c3a4ff) }
.errand-1 { --errand: light-dark(#08786f, #5fdccb) }
.errand-2 { --errand: light-dark(#b8500b, #ffab6b) }

/* Bunting hangs from the top bar, or from the top of the page if there's no bar. */
.shell > header::after, .welcome::before {
  content: "";
  position: absolute;
  inset: 100% 0 auto;
  height: 0.85rem;
  background: url(/bunting.svg) center top / auto 100% repeat-x;
  pointer-events: none;
}

.welcome::before { top: 0; height: 1.4rem }

h1, h2, h3 { overflow-wrap: anywhere }
.account-link { color: inherit; text-decoration: none }

.with-sidebar { display: grid; gap: 1.5rem; grid-template-columns: minmax(0, 1fr); align-items: start }

@media (min-width: 56rem) {
  .with-sidebar { grid-template-columns: minmax(0, 1fr) 22rem; gap: 2rem }
}

@media (width < 56rem) {
  .first-on-phone { order: -1 }
}

.town-heading { justify-content: space-between; align-items: end }
.town-heading .lock { margin-inline-end: auto; align-self: center }
.standings { max-width: 42rem }
.standings td:nth-child(4), .festival-table td:nth-child(2) { font-weight: 700 }
.festival-table td:nth-child(n + 4) { color: var(--muted-foreground) }

@media (min-width: 40rem) {
  .festival-table { width: fit-content; min-width: 28rem; max-width: 100% }
}

@media (width < 40rem) {
  :is(.standings, .festival-table) :is(th, td):not(:first-child) { padding-inline-start: 0.2rem }
  .standings td:first-child { white-space: normal; overflow-wrap: anywhere }
}

.tiles { display: grid; gap: 1rem; grid-template-columns: repeat(auto-fill, minmax(min(13rem, 45%), 1fr)); margin: 0; padding: 0; list-style: none }
.tile { display: grid; gap: 0.3rem; grid-template-columns: minmax(0, 1fr); align-content: start; height: 100%; padding: 0.75rem; color: inherit; text-decoration: none; overflow-wrap: anywhere }
.tile > * { margin: 0 }
.tile .badge { justify-self: start }
.tile:hover { border-color: var(--parade) }

.board { --gap: 0.75rem }

/* The card above the map keeps its height from turn to turn, so the map doesn't jump. */
.headline { display: flex; flex-wrap: wrap; align-items: center; gap: 0.5rem 1rem; min-height: 4.75rem; padding: 0.6rem 1rem; outline: none }
.headline hgroup { flex: 1 1 15rem; min-width: 0 }
.headline h2 { font: 700 1.25rem var(--font-heading) }

@media (width < 40rem) {
  .shell > main { padding-top: 1.75rem }
  .headline { min-height: 8.25rem }

  /* This leaves room for the map and the errands on one screen. */
  .town-heading h1 { font-size: 1.2rem }
  .town-heading:has([role=tablist]) p { display: none }
}

aside > .primary { width: 100%; min-height: 2.75rem; font-weight: 700 }
.seat-form > button, .festival-form > button, .call-off, .sit-out { width: 100% }
aside .card { padding: 1rem; --gap: 0.75rem }
aside h2 { font-size: 1.1rem }
aside h2 small { font: 400 0.85rem var(--font-sans) }

.people { display: grid; gap: 0.5rem; margin: 0; padding: 0; list-style: none }
.people li { display: flex; align-items: center; gap: 0.6rem; min-width: 0 }
.player-name { flex: 1; min-width: 0; overflow: hidden; text-overflow: ellipsis; white-space: nowrap }
.town-code { font: 700 1.3rem ui-monospace, monospace; letter-spacing: 0.06em }

.waiting {
  padding: 0.75rem 1rem;
  border: 1px dashed var(--border);
  border-radius: var(--radius);
  color: var(--muted-foreground);
  text-align: center;
}

.account { width: 100%; max-width: 30rem; margin-inline: auto }
.sign-in { width: 100% }
.signed-out { visibility: hidden }
.sign-in-again { width: 26rem; border: 0; background: none; box-shadow: none }
.sign-in-again[open] { display: grid; gap: 1rem }
.sign-in-again > .row { order: -1 }
.sign-in-again::backdrop { background: var(--background) }
fieldset[name=code] { display: contents }
