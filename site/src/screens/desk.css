.desk {
  display: grid;
  grid-template-columns: minmax(0, 4fr) minmax(0, 7fr);
  gap: 1.25rem 2.5rem;
  align-items: start;
}

/* A new draft can lengthen the page, and a scrollbar that came with it would shift the tools. */
:global(html):has(.desk) { scrollbar-gutter: stable; }

/* The portrait stays in view while the tools scroll. */
.easel { position: sticky; top: 0; grid-row: span 2; display: grid; gap: 1.25rem; padding-top: 0.75rem; }

/* What's pinned can't be scrolled to, so a short window gets a smaller poster. */
@media (width >= 50rem) {
  .poster { justify-self: center; width: clamp(7rem, 85dvh - 9.5rem, 100%); }
  .poster:has(:global(.blank-list)) > :global(svg) { max-width: max(5rem, 85dvh - 13.5rem); margin-inline: auto; }
}

.actions { display: flex; flex-wrap: wrap; gap: 0.75rem; }
.actions button { flex: 1 1 auto; min-height: 2.9rem; }

.tools { --dot-size: 3.6rem; display: grid; gap: 0.6rem; padding-top: 0.4rem; }
.tools :global([role="tab"]) { flex: 1; justify-content: center; font-weight: 700; white-space: normal; }
.tools :global([role="tabpanel"]) { padding: 0; }

/* The note about too many blanks is pinned to the window's foot. */
.tools :global(:is(button, input)) { scroll-margin-bottom: 2rem; }

@media (width < 50rem) {
  .desk { --poster-width: min(42vw, 22dvh); --strip: 1.75rem; display: flex; flex-direction: column; gap: 0.75rem; align-items: stretch; }

  .easel {
    z-index: 1;
    grid-template-columns: var(--poster-width) 1fr;
    align-items: center;
    margin-inline: -0.75rem;
    padding: 0.75rem;
    background: var(--cream);
    box-shadow: 0 4px 6px -4px #3a2a3c55;
  }

  .actions { flex-direction: column; }

  /* The list of blanks would make so narrow a poster very tall, so it's on a strip along the foot.
     That's there even when it's empty, or the first blank would push the tools down. */
  .easel { padding-bottom: calc(0.75rem + var(--strip)); }
  .poster { align-self: end; }

  .poster :global(.blank-list) {
    position: absolute;
    top: 100%;
    left: -2px;
    width: max-content;
    max-width: calc(100vw - 2.5rem);
    margin: 0;
    padding: 0.15rem 0.4rem;
    border: var(--line);
    border-radius: 4px;
    background: var(--paper);
    text-align: start;
    rotate: 1.2deg;
    transform-origin: left top;
  }

  /* A control that gets the focus is scrolled clear of the easel, which is pinned over it. */
  .easel ~ :global(section) :global(:is(button, input)) { scroll-margin-top: calc(var(--poster-width) * 1.1 + 5rem + var(--strip)); }
}

/* The longest list of blanks fits on one line here. */
@media (40rem <= width < 50rem) {
  .desk { --strip: 0.95rem; }
}

/* Smaller labels keep the tabs on one line. In a font that's too wide even so, they wrap. */
@media (width < 24rem) {
  .tools :global([role="tablist"]) { gap: 0.5rem; }
  .tools :global([role="tab"]) { font-size: 0.85rem; }
}
