.set-cards {
  display: grid;
  grid-template-columns: repeat(auto-fill, minmax(min(19rem, 100%), 1fr));
  gap: 1rem;
  padding: 0;
  list-style: none;
}

.set-cards > li { display: grid; margin: 0 }

.set-card {
  display: grid;
  align-content: start;
  gap: 0.5rem;
  color: inherit;
  text-decoration: none;
}

.set-card:hover { border-color: var(--primary) }

.heading {
  --tile-size: 4.5rem;
  display: flex;
  align-items: center;
  gap: 1rem;
  margin-bottom: 0.6rem;
}

h3 { font-family: var(--font-heading); font-size: 1.3rem }

.counts, .next {
  display: flex;
  flex-wrap: wrap;
  justify-content: space-between;
  align-items: baseline;
}

.counts { font-size: 0.875rem }
.next { margin-top: 0.4rem; padding-top: 0.75rem; border-top: 1px solid var(--border) }
.next strong { color: var(--primary-text); font-size: 1.15rem }
