.month { display: grid; grid-template-columns: repeat(7, minmax(0, 1fr)); gap: 0.3rem }
.weekday { color: var(--muted-foreground); font-size: 0.8rem; text-align: center }
.switcher { display: flex; align-items: center; justify-content: center; gap: 0.5rem }
.switcher strong { min-width: 9rem; text-align: center }
