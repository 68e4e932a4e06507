/* The bubbles hang over the counter, and scale with the scene. Each keeps its place as others go. */
.orders {
  position: absolute;
  inset: 20% auto 27% 0.7%;
  z-index: 1;
  display: grid;
  grid-template: "d" 1fr "c" 1fr "b" 1fr "a" 1fr / minmax(0, 1fr);
  width: 17.6%;
  margin: 0;
  padding: 0;
  font-size: 1.36cqw;
  line-height: 1.2;
}

.spot-0 { grid-area: a; }
.spot-1 { grid-area: b; }
.spot-2 { grid-area: c; }
.spot-3 { grid-area: d; }

li { display: flex; align-items: center; gap: 0.45em; margin: 0; }
.face { flex: none; width: 2.5em; }

.bubble {
  position: relative;
  display: grid;
  flex: 1;
  grid-template: "name swatch" "order order" "bar bar" / 1fr auto;
  align-items: center;
  gap: 0.15em;
  padding: 0.45em 0.6em 0.55em;
  border-radius: 0.6em;
  background: var(--paper);
  box-shadow: 0 0.15em 0.4em #0006;
  color: var(--ink);
  white-space: nowrap;
}

.bubble::before {
  content: "";
  position: absolute;
  inset: 52% auto auto -0.45em;
  width: 0.5em;
  height: 0.8em;
  background: inherit;
  clip-path: polygon(0 70%, 100% 0, 100% 100%);
}

small { grid-area: name; color: #6b5545; font-size: 0.75em; }
strong { grid-area: order; font: 700 1.25em / 1.1 var(--font-heading); }

.swatch {
  grid-area: swatch;
  display: grid;
  place-content: center;
  width: 2.6em;
  height: 1.7em;
  border-radius: 0.3em;
  background: var(--style);
  font-size: 0.85em;
}

.swatch.carried { background: #1c7a45; color: white; }

progress { --bar: #2f8a6b; grid-area: bar; width: 100%; height: 0.3em; background: #e2d5b8; }
progress::-webkit-progress-value { background: var(--bar); }
progress::-moz-progress-bar { background: var(--bar); }
.restless progress { --bar: var(--red); }
.restless .bubble { background: #ffd9cc; }

@media (prefers-reduced-motion: no-preference) {
  li { animation: call-out 0.35s cubic-bezier(0.3, 1.6, 0.6, 1); transform-origin: left; }
}

@keyframes call-out { from { scale: 0.4; opacity: 0; } }

/* The counter is often out of sight here, so the bubbles sit above the scene. */
@media (orientation: portrait) {
  .orders {
    position: static;
    grid-template: "a b" 3.1em "c d" 3.1em / minmax(0, 1fr) minmax(0, 1fr);
    column-gap: 0.3em;
    width: auto;
    padding: 0 0.5em 0.25em 0.2em;
    font-size: min(2.9cqw, 1rem);
  }

  .bubble { grid-template: "order swatch" "bar bar" / 1fr auto; padding: 0.35em 0.4em; }
  small { display: none; }
}
