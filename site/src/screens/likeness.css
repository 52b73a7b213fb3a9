.pair { display: grid; grid-template-columns: repeat(2, minmax(0, 9rem)); gap: 1.5rem; justify-content: center; align-items: end; }
.pair figure > :global(svg) { max-width: 6.6rem; margin-inline: auto; }

figcaption { display: flex; gap: 0.4rem; justify-content: center; align-items: center; border-top: var(--line); font-size: 0.92rem; font-weight: 700; white-space: nowrap; }

ul { margin: 0; padding: 0; list-style: none; }
li { display: grid; grid-template-columns: 6.2rem minmax(0, 1fr) 4.2rem; gap: 0.9rem; align-items: center; height: 2.2rem; margin: 0; font-size: 0.92rem; }

.feature { font-weight: 700; }
.miss { color: var(--soft-ink); text-align: end; white-space: nowrap; }
.exact { color: var(--mint); font-weight: 700; }

.scale { position: relative; height: 4px; background: #eadbc8; }
.scale small { position: absolute; top: 0.7rem; left: -0.5rem; color: var(--soft-ink); font-size: 0.7rem; line-height: 1; }
.scale small + small { right: -0.5rem; left: auto; }
.gap { position: absolute; inset-block: 0; background: var(--frosting); }

.mark { flex: none; border-radius: 50%; }
.scale .mark { position: absolute; top: 50%; translate: -50% -50%; }
.drawn { width: 1.15rem; height: 1.15rem; border: var(--line); background: white; }
.true { width: 0.65rem; height: 0.65rem; background: var(--berry); }
