.review {
  align-self: stretch;
  overflow: hidden;
  outline: none;
  border-radius: 14px;
  background: var(--deep);
  box-shadow: var(--lift);
  color: var(--cream);
}

.packs { margin: 0; padding: 0.2rem 1rem 0; border: 0; box-shadow: none }
.packs :global([role="tab"]) { color: #a9c4c6 }
.packs :global([aria-selected="true"]) { color: var(--cream) }
.pack { margin: 0; padding: 0 }

.right { color: #8fe0a8 }
.wrong { color: #ff9b88 }

.mistakes { display: grid; gap: 0.3rem; padding: 0.3rem 1rem 1rem; list-style: none }
.mistakes li { margin: 0; font: 1.05rem / 1.4 var(--font-heading) }
