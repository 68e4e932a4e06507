.wall-map { display: none; width: 100%; margin-top: 0.25rem; }
rect { fill: color-mix(in oklab, var(--style), black 38%); }
circle, polygon { fill: white; stroke: var(--ink); stroke-width: 3; }
polygon { fill: var(--party); }
path { stroke: #ff7357; stroke-width: 8; }

@media (orientation: portrait) {
  .wall-map { display: block; }
}
