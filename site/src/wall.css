figure { display: grid; gap: 0.75rem; margin: 0 }

.wall {
  display: grid;
  grid-template-columns: repeat(var(--columns), 1fr);
  gap: clamp(1px, 32px / var(--columns), 4px);
}

/* Paint is pale until it has been fired. */
.likely { opacity: 0.36; filter: saturate(0.5) }
.bare { background: var(--bisque); box-shadow: none }

figcaption { --tile-size: 1.25rem; display: flex; flex-wrap: wrap; gap: 0.4rem 1.5rem; margin: 0 }
figcaption > span { display: flex; align-items: center; gap: 0.5rem }
