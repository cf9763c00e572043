.bar {
  display: flex;
  height: 0.6rem;
  min-width: 5rem;
  overflow: hidden;
  border-radius: 2px;
  background: var(--bisque);
  print-color-adjust: exact;
}

.accepted { background: var(--accepted) }
.faults { background: var(--faults) }
.kiln-losses { background: var(--kiln-losses) }

.waiting {
  background: repeating-linear-gradient(-45deg, var(--waiting) 0 3px, transparent 3px 6px);
}
