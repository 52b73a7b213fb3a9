.welcome {
  display: grid;
  grid-template-columns: minmax(0, 5fr) minmax(0, 7fr);
  gap: 1.5rem 4%;
  align-items: center;
  padding-block: clamp(0rem, 5vh, 3rem);
}

.pitch { display: grid; gap: 1.25rem; }
.pitch > p { font-size: 1.08rem; }

h1 { font-size: clamp(2rem, 4vw, 3rem); line-height: 1; }

h1 em {
  display: block;
  color: var(--berry);
  font-size: 1.35em;
  font-style: normal;
  text-shadow: 0.04em 0.05em 0 var(--frosting);
}

.difficulties { display: grid; grid-template-columns: repeat(3, 1fr); gap: 0.6rem; }

.difficulties button {
  display: grid;
  gap: 0;
  justify-items: center;
  padding: 0.6rem 0.25rem;
  border: 2px solid #d9c4b0;
  border-radius: var(--radius);
  background: var(--paper);
  color: var(--ink);
}

.difficulties button:hover { border-color: var(--ink); }
.difficulties [aria-pressed="true"] { border-color: var(--ink); background: var(--butter); }
.difficulties small { color: inherit; font-size: clamp(0.75rem, 1.2vw, 0.9rem); }

.invitation { color: var(--mint); font-weight: 700; }

.scene { aspect-ratio: 800 / 560; padding: 0; overflow: hidden; }

@media (width < 48rem) {
  .welcome { grid-template-columns: minmax(0, 1fr); gap: 1rem; max-width: 30rem; margin-inline: auto; padding-block: 0; }
  .scene { order: -1; justify-self: center; width: min(100%, 46dvh); }
  .pitch { gap: 0.8rem; }
  .pitch > p { font-size: 0.95rem; }
}
