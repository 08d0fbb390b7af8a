.terms { display: flex; flex-direction: column; align-self: stretch; gap: 0.7rem }
