.desk {
  display: grid;
  grid-template-columns: minmax(0, 4fr) minmax(0, 7fr);
  gap: 1.25rem 2.5rem;
  align-items: start;
}

/* The portrait stays in view while the tools scroll. */
.easel { position: sticky; top: 0; grid-row: span 2; display: grid; gap: 1.25rem; padding-top: 0.75rem; }

/* What's pinned can't be scrolled to, so a short window gets a smaller poster. */
@media (width >= 50rem) {
  .poster { justify-self: center; width: clamp(7rem, 85dvh - 9.5rem, 100%); }
}

.actions { display: flex; flex-wrap: wrap; gap: 0.75rem; }
.actions button { flex: 1 1 auto; min-height: 2.9rem; }

.tools { --dot-size: 3.6rem; display: grid; gap: 0.6rem; padding-top: 0.4rem; }
.tools :global([role="tab"]) { flex: 1; justify-content: center; font-weight: 700; }
.tools :global([role="tabpanel"]) { padding: 0; }

@media (width < 50rem) {
  .desk { --poster-width: min(42vw, 22dvh); display: flex; flex-direction: column; gap: 0.75rem; align-items: stretch; }

  .easel {
    z-index: 1;
    grid-template-columns: var(--poster-width) 1fr;
    align-items: center;
    margin-inline: -0.75rem;
    padding: 0.75rem;
    background: var(--cream);
    box-shadow: 0 4px 6px -4px #3a2a3c55;
  }

  .actions { flex-direction: column; }

  /* A control that gets the focus is scrolled clear of the easel, which is pinned over it. */
  .easel ~ :global(section) :global(:is(button, input)) { scroll-margin-top: calc(var(--poster-width) * 1.1 + 5rem); }
}
