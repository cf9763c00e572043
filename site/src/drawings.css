.bar {
  display: flex;
  height: 0.6rem;
  min-width: 5rem;
  overflow: hidden;
  border-radius: 2px;
  background: var(--bisque);
  print-color-adjust: exact;
}

.accepted { background: var(--accepted) }
.faults { background: var(--faults) }
.kiln-losses { background: var(--kiln-losses) }

.waiting {
  background: repeating-linear-gradient(-45deg, var(--waiting) 0 3px, transparent 3px 6px);
}

.key {
  display: flex;
  flex-wrap: wrap;
  justify-content: end;
  gap: 1rem;
  margin-top: 0.75rem;
  font-size: 0.8rem;
}

.key i {
  display: inline-block;
  width: 0.65rem;
  height: 0.65rem;
  margin-inline-end: 0.35rem;
  border-radius: 2px;
}

.set-number { font-family: var(--font-sans); vertical-align: middle }
