@import "stet/look";

/* The build works out the page's colors from this one. `stet doc PAGE-PARTS.look` has the other settings, and the classes. */
@palette { color: #a8325a; gray: warm }

:root {
  --radius: 0.75rem;
  --font-heading: "Iowan Old Style", "Palatino Linotype", Palatino, Georgia, serif;
  --background: light-dark(#fffaf4, #1b1615);
}

h1 { font-size: 2rem }
h2 { font-size: 1.35rem }
h3 { font-size: 1.2rem }
.brand { font-family: var(--font-heading); font-size: 1.2rem }
.back { display: inline-flex; align-items: center; gap: 0.35rem; width: fit-content; text-decoration: none }

.doorway { max-width: 28rem }

.sign-in { width: 100%; max-width: 24rem; margin-inline: auto }
.signed-out { visibility: hidden }
.sign-in-again { width: 26rem; border: 0; background: none; box-shadow: none }
.sign-in-again[open] { display: grid; gap: 1rem }
.sign-in-again > .row { order: -1 }
.sign-in-again::backdrop { background: var(--background) }
fieldset[name=code] { display: contents }
