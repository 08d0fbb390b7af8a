.judges-card, .instructions { display: grid; align-content: start; align-self: stretch; gap: 0.7rem }

ol { padding: 0; list-style: none }
li { margin: 0 }

.line { display: flex; flex: 1; align-items: center; gap: 0.6rem; min-height: 2.35rem }
.handed-in li, .blanks li { border-bottom: 1px dotted var(--border) }
.blanks { color: var(--muted-foreground) }
.place { width: 1.3rem; font: 700 1.05rem var(--font-heading); text-align: right }
.name { font-weight: 600 }

.open-call { margin-block: 0.25rem; gap: 0.2rem }
.open-call :global(li) { padding-block: 0 }
.tie { margin-left: auto }
.tie[aria-pressed="true"] { background: var(--seal); color: white }

.instructions { --portrait-size: 3.25rem; gap: 0.9rem }
.instructions ol { display: grid; gap: 1.4rem; margin-top: 0.5rem }
.instructions li { display: flex; gap: 0.9rem }
.instructions h3 { font-size: 1.1rem }

@media (max-width: 56rem) {
  .handed-in, .blanks { display: none }
}
