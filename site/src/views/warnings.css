.notices {
  padding: 0.3rem 0.4rem 0.3rem 0.75rem;
  border-radius: 10px;
  background: var(--gold);
  color: var(--ink);
}

.notices > :global(*) {
  display: flex;
  align-items: center;
  justify-content: space-between;
  gap: 0.75rem;
}

.notices :global(button) { flex: none; background: var(--cream); color: var(--ink) }
