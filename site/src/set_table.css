.motif {
  --tile-size: 2.5rem;
  display: flex;
  align-items: center;
  gap: 0.75rem;
  padding-block: 0.35rem;
  font-weight: 600;
}

.progress {
  display: grid;
  grid-template-columns: minmax(5rem, 1fr) max-content;
  align-items: center;
  gap: 0.5rem;
}

.progress > span { min-width: 4.5rem }
