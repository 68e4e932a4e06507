.scoreboard { display: flex; justify-content: center; gap: 0.5rem; margin: 0; text-align: center; }
div { min-width: 5.2rem; }

dt {
  color: #9dbbb2;
  font-size: 0.66rem;
  letter-spacing: 0.1em;
  text-transform: uppercase;
  white-space: nowrap;
}

dd {
  margin: 0;
  font: 700 1.7rem / 1.1 var(--font-heading);
  font-variant-numeric: tabular-nums lining-nums;
}

.till { color: var(--brass); }
.ghost-till { color: var(--ghost); }
.urgent dd { color: #ff8a70; }

svg { display: block; height: 1.1em; margin: auto; }
.dial { fill: none; stroke: #4fb08d; stroke-width: 7; }
.risky { stroke: #ff7357; }
.needle { stroke: var(--paper); stroke-width: 3; stroke-linecap: round; }

@media (max-width: 46rem), (max-height: 30rem) {
  .scoreboard { gap: 0.2rem; }
  div { min-width: 3.1rem; }
  dt { font-size: 0.6rem; letter-spacing: 0; }
  dd { font-size: 1.15rem; }
}
