@import "stet/look";

@palette { color: #cf2e4e; gray: warm }

:root {
  --radius: 0.75rem;
  --font-heading: "Iowan Old Style", "Palatino Linotype", Georgia, "DejaVu Serif", serif;
}

h1, h2, h3 { overflow-wrap: anywhere }
.account-link { color: inherit; text-decoration: none }

.with-sidebar { display: grid; gap: 1.5rem; grid-template-columns: minmax(0, 1fr); align-items: start }

@media (min-width: 56rem) {
  .with-sidebar { grid-template-columns: minmax(0, 1fr) 22rem; gap: 2rem }
}

.sign-in { width: 100%; max-width: 24rem; margin-inline: auto }
.signed-out { visibility: hidden }
.sign-in-again { width: 26rem; border: 0; background: none; box-shadow: none }
.sign-in-again[open] { display: grid; gap: 1rem }
.sign-in-again > .row { order: -1 }
.sign-in-again::backdrop { background: var(--background) }
fieldset[name=code] { display: contents }
