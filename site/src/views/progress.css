.races { display: flex; flex: 0 1 25rem; gap: 0.35rem; padding: 0; list-style: none }
li { flex: 1; margin: 0 }

.race {
  display: grid;
  gap: 0;
  justify-content: center;
  width: 100%;
  padding: 0.3rem 0;
  border: 1px dashed color-mix(in srgb, currentColor 45%, transparent);
  border-radius: 8px;
  color: var(--muted-foreground);
  line-height: 1.2;
  text-align: center;
}

small { color: inherit; font-size: 0.7rem }
b { font: 700 1rem var(--font-heading) }

.done { opacity: 1; border: 1px solid var(--deep); background: var(--deep); color: var(--cream) }
.done:enabled:hover { background: #23707c }
[aria-current="step"] .race { border: 1px solid var(--seal); background: var(--seal); color: white }
