.outcome {
  display: grid;
  gap: 0.3rem;
  min-width: 12rem;
  text-align: start;
}

.outcome > .badge { justify-self: start }
