.kiln {
  display: grid;
  grid-template-columns: minmax(0, 3fr) minmax(0, 2fr);
  align-items: start;
  gap: 2.5rem;
}

.groups { gap: 2.5rem }
.row > hgroup { flex: 1 1 10rem }

.waiting { display: grid; gap: 1rem }

.heading {
  --tile-size: 3.5rem;
  display: flex;
  align-items: center;
  gap: 1rem;
}

.heading h2 { font-size: 1.3rem }
.heading p { margin: 0 }
.menu { margin-inline-start: auto; align-self: start }

.losses { display: grid; grid-template-columns: auto 1fr auto auto; gap: 0.6rem 0.8rem; padding: 0 }

.losses > li {
  display: grid;
  grid-column: 1 / -1;
  grid-template-columns: subgrid;
  align-items: center;
  margin: 0;
}

.losses > li > :nth-child(n + 3) { text-align: end; font-variant-numeric: tabular-nums }
.track { display: flex; height: 0.9rem; background: var(--bisque) }
.track > span { background: var(--kiln-losses) }
.accident .track > span { background: var(--destructive) }
.losses small { display: block }

@media (width < 52rem) {
  .kiln { grid-template-columns: minmax(0, 1fr) }
}
