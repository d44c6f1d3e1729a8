.welcome { max-width: 42rem; margin-inline: auto; padding-block: 1rem; text-align: center; text-wrap: balance }
.welcome h1 { font-size: clamp(1.9rem, 5vw, 2.7rem) }
.welcome p { margin-top: 0.6rem; font-size: 1.05rem }

.cakes { display: grid; grid-template-columns: repeat(auto-fill, minmax(17rem, 1fr)); gap: 1.25rem; padding: 0; list-style: none }

li { position: relative; display: grid; grid-template-rows: auto auto 1fr auto; gap: 0.6rem; padding: 0.6rem 0.6rem 1rem; overflow-wrap: anywhere }
li:hover { border-color: var(--primary) }
li > p, .title { margin: 0 0.5rem }
.title { display: flex; align-items: baseline; justify-content: space-between; gap: 1rem }
.title strong { white-space: nowrap }

/* The name's link covers its whole card. */
h2 a { color: inherit; text-decoration: none }
h2 a::after { content: ""; position: absolute; inset: 0 }
