.plan { --gap: 0.6rem; border: 0; background: #1c3f94; color: white; print-color-adjust: exact }
h2 { color: inherit; font-size: 1.9rem }
dl { display: block; margin: 0 }

dl > div {
  display: flex;
  justify-content: space-between;
  gap: 1rem;
  padding-block: 0.4rem;
  border-top: 1px solid rgb(255 255 255 / 0.2);
}

dl > div:last-child { padding-bottom: 0 }
dt, dd { margin: 0; color: inherit; font-size: 0.95rem }
dd { font-weight: 600; font-variant-numeric: tabular-nums }
small { display: block; color: #c4d2f3 }
