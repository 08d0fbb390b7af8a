.score { display: grid; grid-template-columns: 1fr auto; gap: 0.25rem 0.5rem }
b { font-variant-numeric: tabular-nums }
.score:not(:has(.tested)) b { color: var(--muted-foreground); font-weight: 400 }

.track {
  grid-column: 1 / -1;
  overflow: hidden;
  height: 0.6rem;
  border-radius: 1rem;
  background: var(--paper);
}

.tested { background: #ee9482 }
.right { height: 100%; background: light-dark(#23786c, #3aa392) }
