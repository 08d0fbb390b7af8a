/* Each screen sets its own --side-padding and --heading-size. */
.proclamation {
  display: grid;
  align-content: center;
  align-self: stretch;
  justify-items: center;
  gap: 0.7rem;
  padding: 2rem var(--side-padding);
  border-radius: 14px;
  background: linear-gradient(#1b5f6d, var(--deep));
  box-shadow: var(--lift);
  color: var(--cream);
  text-align: center;
}

.proclamation .eyebrow { color: var(--gold) }
.proclamation h2 { font-size: var(--heading-size); line-height: 1.15; outline: none }
.proclamation > :global(.summary) { font: 1.2rem / 1.35 var(--font-heading) }
