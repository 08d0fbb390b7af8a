.terms { display: flex; flex-direction: column; align-self: stretch; gap: 0.7rem }
.leave { min-height: 2.75rem; margin-top: auto }
