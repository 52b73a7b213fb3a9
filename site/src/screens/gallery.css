.gallery { display: grid; gap: 0.6rem; margin-top: 1.25rem; }

h2 { font-size: 1.2rem; }
h2 small { margin-inline-start: 0.4rem; color: var(--soft-ink); font-size: 0.92rem; font-weight: 400; }

ol { display: grid; grid-template-columns: repeat(auto-fill, minmax(10rem, 1fr)); gap: 0.9rem; margin: 0; padding: 0; list-style: none; }
li.panel { display: grid; margin: 0; padding: 0.4rem; font-size: 0.92rem; text-align: center; }
li small { color: var(--soft-ink); font-size: 0.78rem; }
.blanks { white-space: nowrap; }
.secret { place-content: center; min-height: 9rem; color: var(--soft-ink); }
.caught strong { color: var(--mint); }

.faces { display: grid; grid-template-columns: 1fr 1fr; align-items: end; margin-bottom: 0.25rem; border-bottom: var(--line); }
