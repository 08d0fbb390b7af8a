.result { display: flex; flex-direction: column; align-self: stretch; gap: 0.7rem }
.result > button { min-height: 2.75rem; margin-top: auto }

.finishers, .finishers :global(:is(thead, tr, th, td)) { background: var(--sheet) }
.finishers :global(:is(th, td)) { height: 2.3rem; padding: 0 0.4rem }
.animal { display: flex; align-items: center; gap: 0.5rem; font-weight: 600 }
