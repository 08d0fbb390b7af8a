@import "stet/look";

@palette { color: #c53727; gray: warm }

:root {
  --font-heading: "Iowan Old Style", "Palatino Linotype", Palatino, Georgia, "Liberation Serif", serif;
  --paper: light-dark(#f6eedc, #14191c);
  --sheet: light-dark(#fffaf0, #20272b);
  --lift: 0 1px 2px rgb(40 28 10 / 0.1), 0 8px 24px rgb(40 28 10 / 0.1);

  /* These match the pictures, which are the same by day and by night. */
  --ink: #241c20;
  --cream: #fff4dc;
  --deep: #10323f;
  --gold: #f6c445;
  --seal: #c53727;
}

html, body { background: var(--paper) }
h1, h2, h3 { font-family: var(--font-heading); letter-spacing: 0 }
:where(.page) :where(h1, h2, h3, p, ol, ul) { margin: 0 }
h2 { font-size: 1.35rem }

/* Nothing scrolls while a pack swims. A scroll bar keeps its room, so the river stays put. */
html.held-still { overflow: hidden; overscroll-behavior: none; touch-action: none }
html.held-still.has-scroll-bar { scrollbar-gutter: stable }

/* The page narrows on a short window, so that all twelve lanes stay in view. */
.page {
  display: grid;
  grid-template-columns: minmax(0, 1fr);
  gap: 1.1rem;
  max-width: clamp(60rem, (100svh - 11rem) * 1.5 + 24rem, 88rem);
  margin-inline: auto;
  padding: 1rem 1.25rem 3rem;
}

.masthead {
  display: flex;
  flex-wrap: wrap;
  align-items: center;
  justify-content: space-between;
  gap: 0.5rem 2rem;
}

.masthead h1 { font-size: 1.9rem; line-height: 1.1 }

.desk {
  display: grid;
  grid-template-columns: minmax(0, 1fr) 20rem;
  gap: 1.1rem;
  align-items: start;
}

.panel {
  padding: 1rem 1.1rem;
  border-radius: 14px;
  background: var(--sheet);
  box-shadow: var(--lift);
}

.eyebrow {
  color: var(--primary-text);
  font-size: 0.75rem;
  font-weight: 700;
  letter-spacing: 0.1em;
}

@media (max-width: 56rem) {
  .desk { grid-template-columns: minmax(0, 1fr) }
}

@media (max-width: 40rem) {
  .page { padding: 0.6rem 0.6rem 2rem; gap: 0.7rem }
  .masthead h1 { font-size: 1.5rem }
}
