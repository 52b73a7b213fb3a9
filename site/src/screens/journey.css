.journey { grid-column: 1 / -1; }

.beside { display: grid; grid-template-columns: minmax(0, 1fr) 13rem; gap: 1rem 2rem; align-items: center; }

.note { color: var(--soft-ink); font-size: 0.82rem; }

.draft > :global(svg) { max-width: 11rem; margin-inline: auto; border-bottom: var(--line); }
figcaption { display: grid; align-content: start; min-height: 4.6rem; padding-top: 0.3rem; font-size: 0.92rem; text-align: center; }

@media (width < 50rem) {
  .beside { grid-template-columns: minmax(0, 1fr); }
  .draft { display: grid; grid-template-columns: 7rem 1fr; gap: 0.75rem; align-items: end; }
  figcaption { text-align: start; }
}
