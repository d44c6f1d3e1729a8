.looks { display: grid; grid-template-columns: repeat(4, 1fr); gap: 0.4rem }

.looks label {
  position: relative;
  display: block;
  padding: 0.2rem;
  border: 2px solid transparent;
  border-radius: calc(var(--radius) + 0.25rem);
  font-size: 0.8rem;
  text-align: center;
  text-transform: capitalize;
  cursor: pointer;
}

.looks label:has(:checked) { border-color: var(--primary) }
.looks label:has(:focus-visible) { outline: 2px solid var(--ring) }
