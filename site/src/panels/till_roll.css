.receipt {
  --rule: 1px dashed #8a7560;
  padding: 1.2rem 1.1rem 1.8rem;
  background: var(--paper);
  color: var(--ink);
  font: min(0.85rem, 3.65cqw) / 1.45 ui-monospace, Menlo, Consolas, "Liberation Mono", monospace;
  /* This is the torn edge. */
  mask: conic-gradient(from -45deg at bottom, #000 90deg, #0000 0) 50% / 16px 100% repeat-x;
}

header, footer, .no-sales { text-align: center; }
header { padding-bottom: 0.6rem; border-bottom: var(--rule); }
h3 { margin: 0; font: 700 1.6rem var(--font-heading); }
p, dl, dd { margin: 0; }
.no-sales { padding: 1rem 0; }

.sales { margin: 0.4rem 0; border: 0; border-radius: 0; background: none; }
.sales :global(table) { font: inherit; }

.sales :global(:is(tr, th, td)) {
  height: auto;
  padding: 0.05rem 0.15rem;
  border: 0;
  background: none;
  box-shadow: none;
  color: inherit;
  font-size: inherit;
}

dl { display: block; padding: 0.5rem 0.75rem; border-block: var(--rule); }
dl div { display: flex; justify-content: space-between; }
dt, dd { color: inherit; font: inherit; }
.total { font-size: 1.35rem; font-weight: 700; }
footer { padding-top: 0.5rem; }

.stamp {
  display: inline-block;
  margin-top: 0.8rem;
  padding: 0.1rem 0.8rem;
  border: 4px double;
  border-radius: 0.4rem;
  color: #b3321f;
  font: 700 1.2rem var(--font-heading);
  text-transform: uppercase;
  rotate: -4deg;
}

@media (prefers-reduced-motion: no-preference) {
  .receipt { animation: print 1.1s steps(16); }
  .stamp { animation: stamp 0.2s 1.2s ease-in backwards; }
}

@keyframes print { from { clip-path: inset(0 0 100%); } to { clip-path: inset(0); } }
@keyframes stamp { from { scale: 1.5; opacity: 0; } }
