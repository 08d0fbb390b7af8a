.lure {
  padding: 0.1rem 0.5rem;
  border: 1px solid currentColor;
  border-radius: 1rem;
  color: var(--gold);
  font: 0.75rem var(--font-sans);
  white-space: nowrap;
}
