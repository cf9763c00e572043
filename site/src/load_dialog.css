.choices { display: grid; gap: 0.25rem; padding: 0 }

.choices > li {
  display: grid;
  grid-template-columns: minmax(0, 1fr) 5rem;
  align-items: center;
  gap: 0.75rem;
  min-height: 3rem;
  margin: 0;
}

.choices label { display: flex; align-items: center; gap: 0.75rem; overflow-wrap: anywhere }
.choices small { display: block }
.choices div > input { width: 100%; min-width: 0; text-align: end }
output { text-align: end; font-weight: 600 }
