.patterns { position: absolute; width: 0; height: 0; }
.patterns rect { fill: #c8d0de; }
.patterns path { stroke: var(--pencil); stroke-width: 1.6; }

.pencil { stroke: var(--pencil); stroke-width: 2.4; stroke-dasharray: 4 5.5; }
.edge { stroke: #5b6880; stroke-width: 3; stroke-dasharray: 6 6; }
.query { stroke: var(--pencil); stroke-width: 2; }
.paper { fill: var(--skin); stroke: none; }
