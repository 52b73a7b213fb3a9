.unseen { position: relative; display: flex; gap: 0.4rem; align-items: center; min-height: 1.75rem; color: var(--soft-ink); font-size: 0.85rem; cursor: pointer; }
.unseen:has(:checked) { color: var(--ink); }
.unseen:has(:disabled) { cursor: not-allowed; }

/* The switch itself reaches across its words, since a click on a label can scroll the page. */
.unseen input::after { content: ""; position: absolute; inset: 0; }

/* It stays in view however far the tools are scrolled, and has the same room while it's empty. */
.limit { position: sticky; bottom: 0.25rem; height: calc(1lh + 0.2rem); margin-block: -0.4rem -0.6rem; font-size: clamp(0.75rem, 3.6vw, 0.85rem); font-weight: 700; text-align: center; pointer-events: none; }
.limit span { display: inline-block; padding: 0.1rem 0.6rem; border-radius: 0.5rem; background: var(--butter); }

.blank-list { margin-top: 0.25rem; color: var(--soft-ink); font-size: clamp(0.7rem, 5cqw, 0.95rem); line-height: 1.15; }
