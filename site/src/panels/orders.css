/* The bubbles hang over the counter, and scale with the scene. Each keeps its place as others go. */
.orders {
  position: absolute;
  inset: 20% auto calc(var(--below-cards) * 1%) 0.7%;
  z-index: 1;
  display: grid;
  grid-template: "d" 1fr "c" 1fr "b" 1fr "a" 1fr / minmax(0, 1fr);
  width: 17.6%;
  margin: 0;
  padding: 0;
  font-size: 1.36cqw;
  line-height: 1.2;
}

.spot-0 { grid-area: a; }
.spot-1 { grid-area: b; }
.spot-2 { grid-area: c; }
.spot-3 { grid-area: d; }

li { display: flex; align-items: center; gap: 0.45em; margin: 0; }
.face { flex: none; width: 2.5em; }

.bubble {
  position: relative;
  display: grid;
  flex: 1;
  grid-template: "name swatch" "order order" "bar bar" / 1fr auto;
  align-items: center;
  gap: 0.15em;
  padding: 0.45em 0.6em 0.55em;
  border-radius: 0.6em;
  background: var(--paper);
  box-shadow: 0 0.15em 0.4em #0006;
  color: var(--ink);
  white-space: nowrap;
}

.bubble::before {
  content: "";
  position: absolute;
  inset: 52% auto auto -0.45em;
  width: 0.5em;
  height: 0.8em;
  background: inherit;
  clip-path: polygon(0 70%, 100% 0, 100% 100%);
}

small { grid-area: name; color: #6b5545; font-size: 0.75em; }
strong { grid-area: order; font: 700 1.25em / 1.1 var(--font-heading); }

.swatch {
  grid-area: swatch;
  display: grid;
  place-content: center;
  width: 2.6em;
  height: 1.7em;
  border-radius: 0.3em;
  background: var(--style);
  font-size: 0.85em;
}

/* A party's bubble takes the whole width, and has the faces inside it. */
.party .bubble {
  grid-template: "heads name bonus" 1.15em "order order order" "bar bar bar" / auto 1fr auto;
  gap: 0.12em 0.3em;
  padding: 0.25em 0.35em 0.3em;
  box-shadow: inset 0 0 0 0.14em var(--party), 0 0.15em 0.4em #0006;
}

.party .bubble::before { display: none; }
.heads { grid-area: heads; height: 1.35em; margin-top: -0.2em; }
.bonus { grid-area: bonus; color: #17663a; font-size: 0.8em; font-weight: 700; }
.lost { color: #a82c18; }
.pairs { grid-area: order; display: grid; grid-template-columns: 1fr 1fr; gap: 0.12em; }

.pair {
  position: relative;
  padding: 0.15em 0.25em;
  border-radius: 0.3em;
  background: var(--style);
}

.pair strong { display: block; font-size: var(--pair-size, 0.88em); }

.carried strong { letter-spacing: -0.03em; }

.tick {
  position: absolute;
  inset: 0 0.1em 0 auto;
  display: grid;
  align-items: center;
  font-size: 0.65em;
}

.tick :global(svg) { stroke-width: 4; }
.carried { background: #1c7a45; color: white; }

progress { --bar: #2f8a6b; grid-area: bar; width: 100%; height: 0.3em; background: #e2d5b8; }
progress::-webkit-progress-value { background: var(--bar); }
progress::-moz-progress-bar { background: var(--bar); }
.restless progress { --bar: var(--red); }
.restless .bubble { background: #ffd9cc; }

@media (prefers-reduced-motion: no-preference) {
  li { animation: call-out 0.35s cubic-bezier(0.3, 1.6, 0.6, 1); transform-origin: left; }
}

@keyframes call-out { from { scale: 0.4; opacity: 0; } }

@media (orientation: portrait), (max-height: 30rem) {
  .orders { --pair-size: 1.05em; }
  .bubble { grid-template: "order swatch" "bar bar" / 1fr auto; padding: 0.35em 0.4em; }
  li:not(.party) small { display: none; }
  small { font-size: 0.85em; }
  .bonus { font-size: 0.95em; }
  .pair { padding-block: 0.02em; }
}

/* The counter is often out of sight here, so the bubbles sit above the scene. Each row has room for
   a party, so that the scene doesn't jump when one comes. */
@media (orientation: portrait) {
  .orders {
    position: static;
    grid-template: "a b" 5.1em "c d" 5.1em / minmax(0, 1fr) minmax(0, 1fr);
    column-gap: 0.5em;
    width: auto;
    padding: 0 0.5em 0.25em 0.3em;
    font-size: min(2.9cqw, 1rem);
  }
}

/* On a phone that's on its side the scene is small, so they spread over the margin above the kicks. */
@media (max-height: 30rem) and (orientation: landscape) {
  .orders {
    inset: calc(50% - 50cqh) auto calc(var(--below-cards) * 1%) calc(-1 * var(--kicks-width));
    width: calc(var(--kicks-width) + 16.5cqw);
    font-size: min(3.45cqh, 0.44rem + 1cqw);
  }
}
