.shout {
  fill: #ffe27a;
  stroke: var(--ink);
  stroke-width: 7;
  stroke-linejoin: round;
  paint-order: stroke;
  font: italic 700 30px var(--font-heading);
  text-anchor: middle;
}

.bad { fill: var(--alarm); font-size: 24px; }

@media (prefers-reduced-motion: no-preference) {
  .shout { animation: float-up 1.4s ease-out forwards; }
}

@keyframes float-up {
  70% { opacity: 1; }
  to { translate: 0 -32px; opacity: 0; }
}
