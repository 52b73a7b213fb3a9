header { display: flex; gap: 0.75rem; align-items: center; min-height: 2.25rem; margin-bottom: 0.6rem; white-space: nowrap; }
header > strong { color: var(--berry); font-family: var(--font-heading); font-size: 1.1rem; }
header button { color: var(--ink); }

.case { color: var(--soft-ink); font-size: 0.92rem; }
.buttons { display: flex; margin-inline-start: auto; }

.roomy { width: 36rem; }
.rules { display: grid; gap: 0.9rem; color: var(--ink); }
.rules h2 { outline: none; }
.rules ol { display: grid; gap: 0.5rem; margin: 0; }
