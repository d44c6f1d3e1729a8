.cell {
  display: grid;
  grid-template-columns: 100%;
  align-content: space-between;
  height: 5.25rem;
  padding: 0.45rem 0.6rem 0.6rem;
  border: 1px solid var(--border);
  border-radius: 0.6rem;
  background: var(--card);
  text-align: start;
}

.cell.off { border-color: transparent; background: var(--muted) }
.cell.own { border: 1px dashed var(--muted-foreground) }
.cell:enabled:hover { border-color: var(--primary) }
.cell:disabled { opacity: 0.45 }

.top { display: flex; align-items: baseline; justify-content: space-between }
.count { color: var(--primary-text); font-size: 0.8rem; font-weight: 600 }
[aria-current] strong { padding-inline: 0.45rem; border-radius: 1rem; background: var(--primary); color: var(--primary-foreground) }

@media (max-width: 48rem) {
  .cell { height: 4.5rem; padding: 0.3rem 0.15rem; text-align: center }
  .top { justify-content: space-around }
}
