.week { display: grid; grid-template-columns: auto repeat(7, minmax(0, 1fr)) auto; align-items: center; gap: 0.4rem }

.day {
  display: grid;
  align-self: stretch;
  padding: 0.5rem 0.7rem 0.7rem;
  border: 1px solid var(--border);
  border-radius: var(--radius);
  background: var(--card);
  color: inherit;
  text-align: center;
  text-decoration: none;
}

.day strong { font: 600 1.4rem var(--font-heading) }
.day:hover, .day[aria-current] { border-color: var(--primary) }
.day[aria-current] { box-shadow: 0 0 0 1px var(--primary) }

.stack { --gap: 0.6rem; margin-top: 2rem }
time { white-space: nowrap }
.note { width: fit-content; padding: 0.15rem 0.6rem; border-radius: 0.4rem; background: light-dark(#fdf0c8, #463a17); white-space: pre-line }

/* On a phone the days need the whole width, so the arrows go under them. */
@media (max-width: 48rem) {
  .week { grid-template-columns: repeat(7, minmax(0, 1fr)); gap: 0.2rem }
  .week > .button:first-child { grid-area: 2 / 1 }
  .week > .button:last-child { grid-area: 2 / 7 }
  .day { padding: 0.4rem 0.15rem }
}

@media print {
  .week, main :global(button), .button { display: none }
}
