.outcome {
  display: grid;
  gap: 0.3rem;
  min-width: 12rem;
  text-align: start;
  overflow-wrap: anywhere;
}

.outcome > .badge { justify-self: start }
