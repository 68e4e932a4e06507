.ladder { --skin: #e9b48c; stroke-linecap: round; stroke-linejoin: round; }
.timber, .wheel, .dress, .glove, .skin, .hair, .star { stroke: var(--ink); stroke-width: 1.5; }

.timber { fill: #e0b377; }
.wheel { fill: var(--brass); }
.dress { fill: #d93a2b; }
.apron, .glove { fill: white; }
.skin { fill: var(--skin); }
.hair { fill: #a8481c; }
.star { fill: #ffe27a; }
.outline { fill: var(--ink); stroke: var(--paper); stroke-width: 2; }

.leg, .arms, .arms-edge, .strings, .features, .smile, .skid { fill: none; }
.leg { stroke: var(--paper); stroke-width: 7; }
.arms { stroke: var(--skin); stroke-width: 6; }
.arms-edge { stroke: var(--ink); stroke-width: 9; }
.strings { stroke: white; stroke-width: 3; }
.features { stroke: var(--ink); stroke-width: 3; }
.smile { stroke: var(--ink); stroke-width: 1.5; }
.skid { stroke: #ffe9a8; stroke-width: 3; }
