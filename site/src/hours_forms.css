.weekdays { display: grid; grid-template-columns: repeat(auto-fill, minmax(7rem, 1fr)); gap: 0.75rem }
.consequences { display: grid; gap: 0.4rem }
