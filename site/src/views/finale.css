.finale {
  display: grid;
  align-content: center;
  align-self: stretch;
  justify-items: center;
  gap: 0.7rem;
  padding: 2rem 1.25rem;
  border-radius: 14px;
  background: linear-gradient(#1b5f6d, var(--deep));
  box-shadow: var(--lift);
  color: var(--cream);
  text-align: center;
}

.finale .eyebrow, .summary b { color: var(--gold) }
.finale h2 { font-size: clamp(1.7rem, 3.4vw, 2.6rem); line-height: 1.15; outline: none }
.summary { font: 1.2rem / 1.35 var(--font-heading) }

.calendar {
  --portrait-size: clamp(2.6rem, 7vw, 4.5rem);
  display: grid;
  grid-template-columns: repeat(6, 1fr);
  gap: 0.7rem clamp(0.4rem, 2vw, 1.75rem);
  margin-top: 0.8rem;
  padding: 0;
  font-size: 0.85rem;
}

.calendar li { display: grid; justify-items: center; gap: 0.3rem; margin: 0 }
.calendar :global(.portrait) { background: #308590; box-shadow: 0 0 0 2px var(--gold) }

.rounds { display: grid; align-content: space-between; align-self: stretch; gap: 0.9rem }
.rounds button { min-height: 2.75rem }
