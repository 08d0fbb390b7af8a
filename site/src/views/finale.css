.finale { --side-padding: 1.25rem; --heading-size: clamp(1.7rem, 3.4vw, 2.6rem) }
.summary b { color: var(--gold) }

.calendar {
  --portrait-size: clamp(2.6rem, 7vw, 4.5rem);
  display: grid;
  grid-template-columns: repeat(6, 1fr);
  gap: 0.7rem clamp(0.4rem, 2vw, 1.75rem);
  margin-top: 0.8rem;
  padding: 0;
  font-size: 0.85rem;
}

.calendar li { display: grid; justify-items: center; gap: 0.3rem; margin: 0 }
.calendar :global(.portrait) { background: #308590; box-shadow: 0 0 0 2px var(--gold) }

.rounds { display: grid; align-content: space-between; align-self: stretch; gap: 0.9rem }
.rounds button { min-height: 2.75rem }
