.kitchen {
  display: block;
  width: 100%;
  height: 100%;
  fill: none;
  stroke: var(--ink);
  stroke-width: 3;
  stroke-linecap: round;
  stroke-linejoin: round;
}

.hall { fill: #a89be0; }
.hall-floor { fill: #8d7fcb; stroke: none; }
.balloon { fill: #bdb2ec; stroke: #8d7fcb; }
.balloon path { fill: none; }
.wall { fill: #ffe9b8; }
.tile { fill: #c9ebe2; stroke: #f4fffb; }
.light-check { fill: #fff8ea; stroke: none; }
.dark-check { fill: #ecd9c0; stroke: none; }
.white { fill: #fffdf6; }
.wood { fill: #c98d5f; }
.paint-0 { fill: #ef6f91; }
.paint-1 { fill: #3fb0a5; }
.paint-2 { fill: #f4b63f; }
.paint-3 { fill: #8fa8f0; }
.sponge { fill: #f8d38a; }
.jam { stroke: #d63c6e; stroke-width: 6; }
.icing { fill: var(--frosting); }
.crumbs { stroke: #d99a45; stroke-width: 7; }
.footprint { fill: var(--frosting); stroke: none; }
