.biases { margin-top: 0.5rem }
.cues { display: grid; grid-template-columns: repeat(4, 1fr); gap: 1.1rem; margin-top: 0.8rem }
.cue { display: flex; flex-direction: column; gap: 0.8rem }
.cue h3 { font-size: 1.15rem }
.biased { outline: 2px solid var(--seal) }

.legend { display: grid; grid-template-columns: auto 1fr; gap: 0.15rem 0.6rem; margin: 0; font-size: 0.8rem }
.legend dt { color: inherit; font-weight: 600 }
.legend dd { margin: 0 }

.offer { display: grid; gap: 0.6rem; margin-top: auto }
.finding { padding-top: 0.6rem; border-top: 1px dotted var(--border) }
.offer button { min-height: 2.75rem }

@media (max-width: 70rem) {
  .cues { grid-template-columns: 1fr 1fr; gap: 0.7rem }
}

@media (max-width: 34rem) {
  .cues { grid-template-columns: 1fr }
}
