.welcome {
  display: grid;
  align-content: center;
  gap: 3rem;
  max-width: 60rem;
  min-height: 100dvh;
  margin-inline: auto;
  padding: 1.5rem;
}

.frieze { display: grid; grid-template-columns: repeat(8, 1fr); gap: 4px }
.entry { display: grid; grid-template-columns: 1fr 24rem; align-items: center; gap: 3rem }
h1 { color: var(--primary-text); font-size: clamp(2rem, 6vw, 3.4rem); line-height: 1.05 }
p { margin-top: 1rem; font-size: 1.1rem }

@media (width < 48rem) {
  .welcome { gap: 1.5rem }
  .entry { grid-template-columns: minmax(0, 1fr); gap: 1.5rem }
}
