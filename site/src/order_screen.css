.facts { display: grid; grid-template-columns: auto 1fr; align-items: baseline; gap: 0.7rem 1.5rem }
dt { color: var(--muted-foreground) }
dd { margin: 0; white-space: pre-line; overflow-wrap: anywhere }
