.report { --side-padding: 1rem; --heading-size: clamp(1.6rem, 3vw, 2.2rem) }

.mistakes { margin-top: 0.5rem; padding: 0; font: 1.05rem / 1.3 var(--font-heading); list-style: none }
.mistakes li { display: flex; align-items: center; gap: 0.5rem; margin: 0 }
.right { color: #8fe0a8 }

.mistake {
  display: flex;
  flex: 1;
  align-items: center;
  justify-content: start;
  gap: 0.6rem;
  padding: 0.35rem 0.5rem;
  border-radius: 8px;
  font: inherit;
  text-align: left;
}

.mistake:hover { background: #23707c }

/* This narrows on a short window, so that the whole photo and its winder are in view. */
.heat-photo {
  display: block;
  width: min(56rem, 100vw - 1.2rem, max(19rem, (100svh - 9.5rem) * 960 / 500));
  max-width: none;
  max-height: 100svh;
  padding: 0;
  background: var(--deep);
  color: var(--cream);
  text-align: left;
}

.heat-photo > :global(*) { margin: 0 }

.title { display: flex; align-items: center; justify-content: space-between; gap: 1rem; padding: 0.6rem 1rem }
.title p { color: inherit; font: 1.05rem / 1.3 var(--font-heading) }
.title button { flex: none; background: var(--cream); color: var(--ink) }

.bars { display: flex; flex-direction: column; gap: 1.1rem }
.bar { --fill: light-dark(#b9860b, var(--gold)) }
