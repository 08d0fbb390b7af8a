/* The river leaves room in the window for the prompt. If that's too small for both, the river comes
   first, but it's never taller than the window, or a finish could be out of sight. */
.course {
  --prompt-height: 4rem;
  --tallest-river: max(100svh - var(--prompt-height), min(100svh, 280px));
  justify-self: center;
  width: min(100%, var(--tallest-river) * 960 / 640);
  overflow: hidden;
  border-radius: 14px;
  background: var(--deep);
  box-shadow: var(--lift);
}

.river {
  position: relative;
  width: 100%;
  max-height: var(--tallest-river);
  aspect-ratio: 960 / 640;
  container-type: size;
}

/* This keeps to the sky, so that it covers no lane. */
.heat-count {
  position: absolute;
  top: 1.6cqh;
  left: 2cqh;
  padding: 0.2em 0.7em;
  border-radius: 1em;
  background: var(--deep);
  color: var(--cream);
  font: 700 max(3.4cqh, 0.85rem) / 1.2 var(--font-heading);
}

.banner {
  position: absolute;
  top: 54%;
  right: 9cqh;
  translate: 0 -50%;
  display: grid;
  gap: 0.6rem;
  width: min(17.5rem, 76cqw);
  padding: 1.4rem;
  border-radius: 12px;
  background: var(--sheet);
  box-shadow: 0 12px 40px rgb(8 30 38 / 0.45);
  text-align: center;
}

.banner h2 { font-size: 1.8rem; line-height: 1.1 }
.banner button { margin-top: 0.3rem; min-height: 2.75rem }

/* A lane is 46 of the picture's 640 pixels high, or 7.2cqh. */
.lane {
  position: absolute;
  right: 0.5cqh;
  translate: 0 -50%;
  display: flex;
  align-items: center;
  justify-content: space-between;
  width: 51cqh;
  height: 7cqh;
  min-height: 0;
  padding: 0 0.6cqh;
  border: 0;
  border-radius: 4cqh;
  background: transparent;
  color: var(--ink);
  font-size: max(2.5cqh, 0.75rem);
  font-weight: 700;
  cursor: pointer;
  touch-action: manipulation;
}

.lane:hover :is(.name, .place) { scale: 1.08 }
.lane:focus-visible { outline: none }
.lane:focus-visible .name { outline: 3px solid var(--gold); outline-offset: 1px }

.name, .place {
  display: flex;
  align-items: center;
  justify-content: center;
  gap: 0.9cqh;
  height: 5.2cqh;
  border-radius: 3cqh;
  background: var(--cream);
  box-shadow: 0 2px 6px rgb(8 30 38 / 0.4);
}

.name { width: 17cqh; min-width: max-content }
.place { width: 5.2cqh }
.lane[aria-pressed="true"] :is(.name, .place) { background: var(--seal); color: white }

.prompt {
  display: flex;
  align-items: center;
  gap: 1rem;
  min-height: var(--prompt-height);
  padding: 0.5rem 0.75rem 0.5rem 1.1rem;
  color: var(--cream);
}

.prompt p { flex: 1; font: 1.15rem / 1.25 var(--font-heading) }
.prompt button { flex: none }

/* It's wide enough for either label, so that it stays under the pointer. */
.pause {
  min-width: 7.5rem;
  min-height: 2.75rem;
  background: var(--cream);
  color: var(--ink);
  touch-action: manipulation;
}

@media (max-width: 40rem) {
  .river { aspect-ratio: 3 / 4 }
  .banner { top: auto; right: 50%; bottom: 0.75rem; translate: 50% 0; padding: 1rem }
  .prompt p { font-size: 1rem }
}

/* Here the prompt takes three lines, and leaves no room for a wide button. */
@media (width < 30rem) {
  .course { --prompt-height: 5rem }
  .prompt { gap: 0.6rem; padding-left: 0.75rem }
  .prompt button { max-width: 8rem; white-space: normal }
}

/* A short river beside the card is as narrow as a phone's. */
@media (max-height: 28rem) and (width > 56rem) {
  .prompt p { font-size: 1rem }
}

/* A sideways phone has no room under the river, so the prompt goes beside it. If it's narrow, or has
   the card there, its river gives up a little height instead, until it has none to spare. */
@media (max-height: 28rem) and (34rem <= width <= 56rem), (height < 22rem) and (width >= 480px) {
  .course {
    --tallest-river: 100svh;
    display: grid;
    grid-template-columns: minmax(0, 1fr) 11rem;
    width: min(100%, var(--tallest-river) * 960 / 640 + 11rem);
  }

  /* Until a heat starts, its river shares the window with any warning above it. */
  :global(.page:has(.notices)) .for-heat.lined-up { --tallest-river: calc(100svh - 4rem) }

  .river { height: var(--tallest-river); aspect-ratio: auto }
  .prompt { flex-direction: column; align-items: stretch; padding: 1rem 0.75rem }
  .prompt button { min-height: 2.75rem; white-space: normal }
}
