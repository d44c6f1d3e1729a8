.picker { --gap: 0.6rem; padding: 0.75rem 1rem 1rem; text-align: center }

.date {
  display: grid;
  place-content: center;
  height: 2.5rem;
  border-radius: 0.6rem;
  background: color-mix(in oklab, var(--primary) 13%, var(--card));
  color: var(--primary-text);
  font-weight: 600;
}

.date:enabled:hover { box-shadow: inset 0 0 0 2px var(--primary) }
.date[aria-pressed=true] { background: var(--primary); color: var(--primary-foreground) }
.date[aria-current] { box-shadow: inset 0 0 0 1px var(--muted-foreground) }
.date:disabled { background: none; color: var(--muted-foreground); font-weight: 400; opacity: 0.6 }
