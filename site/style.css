@import "stet/look";

/* The build works out the page's colors from this one. `stet doc PAGE-PARTS.look` has the other settings, and the classes. */
@palette { color: #a8325a; gray: warm }

:root {
  --radius: 0.6rem;
  --font-size: 0.9375rem;
  --font-heading: "Iowan Old Style", "Palatino Linotype", Palatino, Georgia, serif;
  --background: light-dark(#fffaf4, #1b1615);
}

h1 { font-size: 2rem }
h2, h3 { font-family: var(--font-heading) }
h2 { font-size: 1.4rem }
h3 { font-size: 1.2rem }
.brand { font-family: var(--font-heading); font-size: 1.2rem }
.back { display: inline-flex; align-items: center; gap: 0.35rem; width: fit-content; text-decoration: none }

/* What a customer typed. In a box of its own, not even a control character can reorder its neighbors. */
bdi { display: inline-block; max-width: 100%; text-decoration: inherit }

.narrow > form { max-width: none }
dialog.roomy { width: 38rem }
dialog.bare { width: 24rem; padding: 0; border: 0; background: none }
.field-pair { display: grid; grid-template-columns: repeat(auto-fit, minmax(13rem, 1fr)); gap: 1rem }

/* A ticket is a card with a cake's picture, some text, and then its buttons. */
.tickets { display: grid; gap: 0.75rem; padding: 0; list-style: none }
.tickets:empty { display: none }
.ticket { display: grid; grid-template-columns: 6.5rem 1fr auto; align-items: center; gap: 0.75rem 1rem; padding: 0.75rem 1rem 0.75rem 0.75rem; break-inside: avoid }
.ticket-text { display: grid; gap: 0.2rem; min-width: 0; overflow-wrap: anywhere }
.ticket-text > * { margin: 0 }
.ticket h3 a { color: inherit; text-decoration-color: var(--border) }
.mark { height: auto; margin-block: 0.1rem; white-space: normal }
.inscription { width: fit-content; color: var(--primary-text); font: italic 1.15rem / 1.3 var(--font-heading) }

/* A large picture of a cake, and what goes with it. */
.beside-cake { display: grid; max-width: none; grid-template-columns: minmax(0, 5fr) minmax(0, 6fr); align-items: start; gap: 1.5rem 2.5rem }

@media (max-width: 48rem) {
  .beside-cake { grid-template-columns: minmax(0, 1fr) }
  .ticket { grid-template-columns: 5rem 1fr }
  .ticket > .row { grid-column: 1 / -1; justify-content: end }
}

.doorway { max-width: 28rem }

.sign-in { width: 100%; max-width: 24rem; margin-inline: auto }
.signed-out { visibility: hidden }
.sign-in-again { width: 26rem; border: 0; background: none; box-shadow: none }
.sign-in-again[open] { display: grid; gap: 1rem }
.sign-in-again > .row { order: -1 }
.sign-in-again::backdrop { background: var(--background) }
fieldset[name=code] { display: contents }
