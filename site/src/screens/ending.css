.ending { display: grid; gap: 1.5rem; }

.accusation { display: grid; grid-template-columns: 13.5rem minmax(0, 1fr); gap: 1rem 2.25rem; align-items: center; padding-top: 0.5rem; }
.speech { display: grid; gap: 0.9rem; }
.speech p { font-size: 1.1rem; }

h1 { font-size: clamp(1.3rem, 3.6vw, 2.4rem); }
h1.caught { color: var(--mint); }
h1.wrong_guest { color: var(--berry); }

.next { display: flex; flex-wrap: wrap; gap: 0.6rem; min-width: 0; min-height: 2.5rem; margin: 0; padding: 0; border: 0; }

.reports { display: grid; grid-template-columns: repeat(2, minmax(0, 1fr)); gap: 1.5rem; animation: rise 0.6s 0.4s backwards; }

@keyframes rise {
  from { opacity: 0; translate: 0 1rem; }
}

@media (width < 50rem) {
  .reports { grid-template-columns: minmax(0, 1fr); }
}

@media (width < 40rem) {
  .accusation { grid-template-columns: 7rem minmax(0, 1fr); gap: 0.9rem 1.1rem; }
  .speech { display: contents; }
  .speech > :global(:is(div, fieldset)) { grid-column: 1 / -1; }
  .speech p { font-size: 1rem; }
  .next > :global(button) { flex: 1 1 auto; }
}
