.picker { display: grid; gap: 0.75rem; }

.round { display: block; color: var(--berry); font-weight: 700; line-height: 1.1; }

/* A blank shortens the question, but the bubble stays as tall, so that the switches stay put. */
.question { display: grid; grid-template-columns: 100% 100%; font-weight: 700; }
.question::after { content: attr(data-longest); margin-inline: -100% 100%; visibility: hidden; }

.switches { display: flex; justify-content: center; gap: 1.5rem; margin-block: -0.3rem; }

.offers { display: grid; grid-template-columns: repeat(3, minmax(0, 1fr)); gap: 0.6rem; }

.offer {
  position: relative;
  display: block;
  padding: 0;
  border: 2px solid #e4d3bf;
  border-radius: 1rem;
  background: #fff8ea;
  overflow: hidden;
  transition: translate 0.12s, background 0.12s;
}

.offer:focus-visible { border-color: var(--ink); }

@media (hover: hover) {
  .offer:hover { border-color: var(--ink); background: #ffeab0; translate: 0 -3px; }
}

.dealt, .gap::before { max-width: max(8rem, 23dvh); margin-inline: auto; }
.dealt { animation: deal 0.3s ease-out; }

/* A round with no offers keeps their room. A page that shrank would scroll under the finger. */
.gap { border: 2px dashed #e4d3bf; border-radius: 1rem; }
.gap::before { content: ""; display: block; aspect-ratio: 1; }

@keyframes deal {
  from { opacity: 0; scale: 0.85; }
}

.digit { position: absolute; top: 0.25rem; left: 0.6rem; color: var(--soft-ink); font-weight: 700; }

.others { display: flex; flex-wrap: wrap; justify-content: center; gap: 0.6rem; }

@media (width < 40rem) {
  .question { font-size: 0.88rem; line-height: 1.3; }
  .switches { justify-content: space-around; gap: 0.5rem; line-height: 1.15; }
  .switches :global(span span) { display: block; }
  .offers { gap: 0.35rem; }
  .digit, .others :global(svg) { display: none; }
  .others button { flex: 1; padding-inline: 0.4rem; font-size: 0.92rem; }
}
