fieldset { padding: 0; border: 0 }
legend { margin-bottom: 0.4rem; padding: 0; font-size: inherit; font-weight: inherit }
.patterns { display: grid; grid-template-columns: repeat(4, minmax(0, 1fr)); gap: 0.25rem }

.pattern {
  --tile-size: 3.5rem;
  position: relative;
  display: grid;
  grid-template-columns: none;
  place-content: start center;
  justify-items: center;
  gap: 0.25rem;
  padding: 0.5rem 0.1rem 0.3rem;
  border-radius: var(--radius);
  font-size: 0.8rem;
  text-align: center;
  cursor: pointer;
}

.pattern:hover { background: var(--muted) }
.pattern:has(:checked) { background: var(--muted); box-shadow: inset 0 0 0 2px var(--primary) }
.pattern:has(:focus-visible) { outline: 2px solid var(--ring); outline-offset: 1px }
