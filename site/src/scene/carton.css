.carton { --cardboard: color-mix(in oklab, var(--style), #24150e var(--dimmed, 0%)); }
.side { fill: var(--cardboard); }
.lid { fill: color-mix(in oklab, var(--cardboard), black 20%); }
.shoe { fill: color-mix(in oklab, var(--cardboard), black 58%); }

text {
  fill: var(--ink);
  font: 700 14px "Arial Narrow", "Liberation Sans Narrow", sans-serif-condensed, sans-serif;
  letter-spacing: -0.4px;
  text-anchor: middle;
}

.shoe-icon { width: 1.9em; fill: currentColor; }
