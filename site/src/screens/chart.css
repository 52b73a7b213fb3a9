.chart { --dot-width: 1.05rem; }
.plot, .numbers { position: relative; margin-inline: 3.5rem 0.75rem; }
.plot { --lift: 1.6rem; height: 12.5rem; margin-block: calc(var(--lift) + 1.1rem) 0.7rem; }
.plot svg { position: absolute; width: 100%; height: 100%; overflow: visible; }

.gridline { position: absolute; inset-inline: 0; border-top: 1px solid #eadbc8; }
.gridline span { position: absolute; right: calc(100% + 0.4rem); color: var(--soft-ink); font-size: 0.8rem; white-space: nowrap; translate: 0 -55%; }

line, .swatch { color: var(--ink); }
line { stroke: currentColor; stroke-width: 3; }
.adjusted { color: #e8901a; }
.abandoned { opacity: 0.4; stroke-dasharray: 4 5; }
.switched { color: #2f6fd0; stroke-width: 4; stroke-dasharray: 0 7; stroke-linecap: round; }

/* The outcomes differ in shape too, for those who can't tell their colors apart. */
.dot { flex: none; width: var(--dot-width); height: var(--dot-width); min-height: 0; padding: 0; border: var(--line); border-radius: 50%; background: white; }
.dot-caught { background: #2fb5a5; }
.dot-wrong_guest { border-radius: 2px; background: var(--berry); }

/* A margin round each dot makes it easier to hit, and lies under all the other dots. */
.dots { position: absolute; inset: 0; isolation: isolate; pointer-events: none; }
.plot .dot { position: absolute; margin: calc(var(--dot-width) / -2); pointer-events: auto; }
.plot .dot::after { content: ""; position: absolute; inset: -0.6rem; z-index: -1; }
.plot .dot[aria-describedby] { --rim: 2px; box-shadow: 0 0 0 var(--rim) var(--plum); }
.plot .dot[aria-pressed="true"] { box-shadow: 0 0 0 var(--rim, 0) var(--plum), 0 0 0 5px var(--butter); }

/* The label is centered over its dot, but stops short of the chart's right edge. */
.flag {
  position: absolute;
  left: min(var(--left), 100% - 0.65rem);
  bottom: calc(100% + var(--lift));
  padding-inline: 0.25rem;
  border-radius: 0.3rem;
  background: var(--plum);
  color: white;
  font-size: 0.72rem;
  white-space: nowrap;
  translate: -50%;
}

.arrow {
  position: absolute;
  top: calc(-1 * var(--lift));
  width: 10px;
  height: calc(var(--lift) + var(--top) - var(--dot-width) / 2);
  background: var(--plum);
  clip-path: polygon(4px 0, 6px 0, 6px calc(100% - 10px), 100% calc(100% - 10px), 50% 100%, 0 calc(100% - 10px), 4px calc(100% - 10px));
  translate: -50%;
}

.numbers { height: 1.9rem; color: var(--soft-ink); font-size: 0.8rem; font-variant-numeric: tabular-nums; container-type: inline-size; }

/* A stride is the fewest whole columns that hold a number and a gap. A number only has any width if
   its column is the first of a stride. */
.numbers span {
  --column: calc(100cqw / var(--count));
  --middle: calc((var(--place) + 0.5) * var(--column));
  --stride: round(up, (var(--digits) + 0.6) * 1ch, var(--column));
  position: absolute;
  left: var(--middle);
  max-width: calc((var(--column) - mod(var(--middle), var(--stride))) * 10000);
  overflow: hidden;
  translate: -50%;
}

.legend { display: flex; flex-wrap: wrap; gap: 0.2rem 1.1rem; justify-content: center; margin: 0; padding: 0; font-size: 0.82rem; list-style: none; }
.legend li { display: flex; gap: 0.35rem; align-items: center; margin: 0; }
.legend .dot { scale: 0.85; }

.swatch { width: 1.3rem; border-top: 3px solid; }
.swatch.abandoned { border-top-style: dashed; }
.swatch.switched { border-top: 4px dotted; }
