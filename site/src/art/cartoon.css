.face { display: block; width: 100%; }

.figure, .hat { fill: none; stroke: var(--ink); stroke-width: 2.6; stroke-linecap: round; stroke-linejoin: round; }
.sketched { --skin: #fffdf6; --shirt: #fffdf6; }

.hair { fill: var(--hair); }
.fringe { fill: var(--hair); stroke: none; }
.strands { stroke: color-mix(in srgb, var(--hair) 55%, #8c6a5a); stroke-width: 2; filter: brightness(0.8); }
.uncolored { --hair: var(--pencil); }
.uncolored :is(.hair, .fringe) { fill: url(#hatching); }
.uncolored .strands { stroke: var(--ink); }

/* Without curls the hair has no inked edge, just a strip of paper for the pencil to run along. */
.unedged :is(.hair, .hairline) { stroke: var(--skin); stroke-width: 5; }

.skin { fill: var(--skin); }
.shirt { fill: var(--shirt); }
.crease { stroke-width: 1.8; opacity: 0.55; }
.blush { fill: #f2647a; stroke: none; opacity: 0.16; }
.freckles { stroke: #6d3115; stroke-width: 3; }
.eye { fill: white; stroke-width: 2.2; }
.pupil { fill: var(--ink); stroke: none; }
.glint, .teeth { fill: white; stroke: none; }
.nose { fill: color-mix(in srgb, var(--skin) 82%, #e2574c); }
.mouth { fill: #a8324f; stroke: none; }
.frosting { fill: var(--frosting); stroke-width: 2; }
.sprinkles, .stripes { stroke: white; stroke-width: 2.4; }
.sponge { fill: #f8d38a; }
.jam { stroke: #d63c6e; stroke-width: 4; }
