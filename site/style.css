@import "stet/look";

@palette { color: #c92f63; gray: warm }

/* Each screen and drawing has a sheet of its own, beside its code. This one has what they share. */
:root {
  --ink: #3a2a3c;
  --soft-ink: #6d5b6c;
  --pencil: #76839b;
  --paper: #fffdf6;
  --cream: #fff4e0;
  --frosting: #ff9cc0;
  --berry: #c92f63;
  --mint: #17796f;
  --plum: #7a55b8;
  --butter: #ffd66b;
  --line: 2px solid var(--ink);
  --radius: 0.8rem;
  --font-size: 16px;
  --font-sans: ui-rounded, "Nunito", "Trebuchet MS", system-ui, sans-serif;
  --font-heading: ui-rounded, "Arial Rounded MT Bold", "Nunito", "Trebuchet MS", system-ui, sans-serif;
}

html {
  background: radial-gradient(#f7dfc0 1.5px, transparent 2px) 0 0 / 26px 26px var(--cream);
  color: var(--ink);
}

.page { max-width: 74rem; margin-inline: auto; padding: 0.75rem clamp(0.75rem, 3vw, 2rem) 3rem; }
body, .page, main { background: none; color: var(--ink); }

main:focus { outline: none; }

h1, h2, h3 { color: inherit; font-weight: 800; }
h1, h2, h3, p, figure { margin: 0; }

.panel {
  padding: clamp(0.75rem, 2vw, 1.25rem);
  border: var(--line);
  border-radius: 1.25rem;
  background: var(--paper);
  box-shadow: 0 5px 0 #3a2a3c26;
}

dialog { border: var(--line); border-radius: 1.25rem; background: var(--paper); color: var(--ink); }

.report { display: grid; gap: 0.6rem; align-content: start; }
.report h2 { font-size: 1.3rem; }

/* A sheet of drawing paper, taped to the wall. */
.poster {
  position: relative;
  padding: 6% 6% 3%;
  border: var(--line);
  border-radius: 4px;
  background: var(--paper);
  box-shadow: 4px 6px 0 #3a2a3c26;
  text-align: center;
  rotate: -1.2deg;
  container-type: inline-size;
}

.poster::before {
  content: "";
  position: absolute;
  top: -4cqw;
  left: 34%;
  width: 32%;
  height: 8cqw;
  background: #ff9cc0cc;
  rotate: 2deg;
}

.poster figcaption {
  color: var(--berry);
  font: 800 12cqw / 1 var(--font-heading);
  letter-spacing: 0.08em;
  text-transform: uppercase;
}

.poster svg { border-bottom: var(--line); }
.poster small { color: var(--soft-ink); font-weight: 700; }

button:not(.plain, .ghost, [role="tab"]) {
  border: var(--line);
  box-shadow: 0 3px 0 var(--ink);
  font-weight: 700;
}

button:not(.plain, .ghost, [role="tab"]):active { box-shadow: none; translate: 0 3px; }
button:not(.plain, .ghost, .primary, .danger, [role="tab"]) { background: white; color: var(--ink); }
button:not(.plain, .ghost, .primary, .danger, [role="tab"]):enabled:hover { background: #ffeab0; }
button.big { min-height: 3.1rem; padding-inline: 1.5rem; font-size: 1.1rem; }

@media (prefers-reduced-motion: reduce) {
  *, ::before, ::after { animation: none !important; transition: none !important; }
}
