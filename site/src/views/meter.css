/* Whoever draws one sets its --fill, and may color the --rest. */
.meter { display: grid; grid-template-columns: 1fr auto; gap: 0.25rem 0.5rem }

.track {
  grid-column: 1 / -1;
  overflow: hidden;
  height: 0.6rem;
  border-radius: 1rem;
  background: var(--rest, var(--paper));
}

.fill { height: 100%; background: var(--fill) }
