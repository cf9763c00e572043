.overview {
  display: grid;
  grid-template-columns: minmax(0, 3fr) minmax(21rem, 2fr);
  align-items: start;
  gap: 2rem;
  padding-bottom: 1rem;
}

h1 :global(.badge) { font-family: var(--font-sans); letter-spacing: 0; vertical-align: middle }

.instructions {
  max-width: 48rem;
  font-family: var(--font-heading);
  font-size: 1.15rem;
  font-style: italic;
  white-space: pre-line;
}

/* At the painting table, on a phone, the number to start matters more than the wall. */
@media (width < 52rem) {
  .overview { grid-template-columns: minmax(0, 1fr) }
  .next-steps { order: -1 }
}
