.drafts { display: grid; gap: 0.4rem; }

h2 { font-size: 1rem; }
h2 small { margin-inline-start: 0.4rem; color: var(--soft-ink); font-weight: 400; }

ol { display: flex; flex-wrap: wrap; gap: 0.45rem; margin: 0; padding: 0; list-style: none; }
li { margin: 0; }

button {
  position: relative;
  display: block;
  width: 4rem;
  padding: 0.2rem 0 0;
  border: 2px solid #e4d3bf;
  border-radius: 0.5rem;
  background: var(--paper);
  overflow: hidden;
}

button:hover { border-color: var(--ink); }
button[aria-pressed="true"] { border-color: var(--ink); background: var(--butter); }

span { position: absolute; bottom: 0; left: 0.15rem; color: var(--ink); font-size: 0.7rem; font-weight: 700; }
