.dot { fill: none; stroke: var(--ink); stroke-width: 2.6; stroke-linecap: round; stroke-linejoin: round; }
.tweed { fill: #b98652; }
.weave { stroke: #8a5c30; }
.lapel { fill: #dca566; }
.lens { fill: #d5f1fbcc; stroke-width: 6; }
.shine { stroke: white; stroke-width: 4; }
.hand { fill: #c98d5f; }

.dot-says { display: flex; align-items: center; gap: 1rem; }
.dot-says > svg { flex: none; width: var(--dot-size, 5rem); border-bottom: var(--line); }

.bubble {
  position: relative;
  flex: 1;
  padding: 0.75rem 1.1rem;
  border: var(--line);
  border-radius: 1.1rem;
  background: white;
}

.bubble::before {
  content: "";
  position: absolute;
  top: calc(50% - 0.5rem);
  left: calc(-0.5rem - 2px);
  width: 1rem;
  height: 1rem;
  border: solid var(--ink);
  border-width: 0 0 2px 2px;
  background: white;
  rotate: 45deg;
}

@media (width < 40rem) {
  .dot-says { --dot-size: 3.5rem; gap: 0.75rem; }
  .bubble { padding: 0.5rem 0.75rem; }
}
