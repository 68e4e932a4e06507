/* Darker colors are much cheaper to paint than 180 see-through groups. */
.shelved .box:not(.wanted) { --dimmed: 30%; }
.glow { fill: white; stroke: white; stroke-width: 2; filter: drop-shadow(0 0 9px #fff3b0); }
.for-party .glow { stroke: var(--party); stroke-width: 7; filter: drop-shadow(0 0 9px var(--party)); }

.reach { fill: none; stroke: white; stroke-width: 3; stroke-linecap: round; stroke-linejoin: round; }
.reach.is-wanted { stroke: #6dff8f; stroke-width: 7; }

@media (prefers-reduced-motion: no-preference) {
  .falling > * { animation: tumble 0.45s cubic-bezier(0.4, 0, 0.9, 0.6) var(--delay); }
  .returning .box { animation: tumble 0.6s ease-out; }
}

@keyframes tumble { from { translate: var(--from-x) var(--from-y); rotate: -1turn; } }
