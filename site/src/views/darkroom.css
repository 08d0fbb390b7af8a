.photo { position: relative; overflow-x: clip; aspect-ratio: 960 / 500; container-type: size }
canvas { display: block; width: 100%; height: 100cqh }

.captions, .ruler {
  position: absolute;
  inset-inline: 0;
  color: #cfe3e0;
  font-size: max(1.5cqw, 11px);
  line-height: 1;
  white-space: nowrap;
}

/* Of the picture's 500 pixels, the top edge is 32, and the ruler's ticks end at 475. */
.captions { bottom: 95cqh; display: flex; text-align: center }
.captions > :last-child { flex: 1 }
.ruler { top: 95.5cqh }
.ruler span { position: absolute; translate: -50% }

/* The names can fill the rest of the replay's side, so this keeps to its foot. */
.hint {
  position: absolute;
  bottom: 0;
  left: 0;
  align-content: center;
  min-height: 7.2cqh;
  padding-inline: 1cqw;
  color: var(--gold);
  font-size: max(1.6cqw, 11px);
  line-height: 1;
  text-align: center;
}

.labels { position: absolute; inset-inline: 0; font-size: max(1.4cqw, 11px); white-space: nowrap }
.entrant, .touch { position: absolute; translate: 0 -65%; border-radius: 6px }
.labels b { font: 700 1.45em / 1.1 var(--font-heading) }

/* A name fills the replay's side once its animal has swum out of the way. */
.entrant { left: 2.5cqw; opacity: 0; transition: opacity 300ms }
.entrant b { margin-right: 0.2em; font-size: 1.8em }
.entrant.gone { opacity: 1 }

.touch {
  display: grid;
  margin-left: 0.5cqw;
  padding: 0.2em 0.4em;
  background: var(--cream);
  color: var(--ink);
  text-align: center;
}

.touch small { color: inherit; font-size: 0.85em; line-height: 1.2 }

.winder { display: flex; align-items: center; gap: 0.9rem; padding: 0.6rem 1rem }
.winder button { background: var(--cream); color: var(--ink) }
.winder input { flex: 1; min-width: 0 }
.counter { width: 5.2em; font-variant-numeric: tabular-nums; white-space: nowrap }

@media (max-width: 40rem) {
  /* The film's edges are too thin here for their text, so this widens them. */
  .photo { box-sizing: content-box; border-block: solid #0b232c; border-block-width: 7px 24px }
  .hint { top: 95cqh; bottom: auto }
  .touch small { display: none }
  .labels b { font-size: 1.2em }
}
