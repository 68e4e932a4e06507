.wood { fill: var(--wood); }
.drawer { fill: #4a2c1b; stroke: #382013; stroke-width: 2; }
.rail { stroke: var(--brass); stroke-width: 5; }
.sign { fill: #24150e; stroke: var(--style); stroke-width: 1.5; }
.rug-border { fill: none; stroke: var(--brass); stroke-width: 1.5; }

text {
  font: 700 16px var(--font-heading);
  letter-spacing: 1.2px;
  text-anchor: middle;
  text-transform: uppercase;
}

.sign-words { fill: var(--style); }
.rug-words { fill: var(--paper); }
