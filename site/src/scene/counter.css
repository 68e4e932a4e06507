.front { fill: var(--wood); }
.panel { fill: #4a2c1b; stroke: #382013; stroke-width: 2; }
.top { fill: #a06b40; }
.bell { fill: var(--brass); }
.coat { stroke: var(--ink); stroke-width: 1.5; }
.collar { fill: var(--paper); }

@media (prefers-reduced-motion: no-preference) {
  .arriving { animation: walk-in 0.7s ease-out; }
  .leaving { animation: walk-out 0.8s 0.5s ease-in forwards; }
  .fidgeting { animation: fidget 0.25s infinite alternate; }
}

@keyframes walk-in { from { translate: -240px 0; opacity: 0; } }
@keyframes walk-out { to { translate: -240px 0; opacity: 0; } }
@keyframes fidget { to { translate: 0 -3px; } }
