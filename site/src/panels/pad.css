footer {
  display: grid;
  grid-template: "kicks advice moves" / auto 1fr auto;
  align-items: center;
  gap: 0.4rem 1rem;
  padding: 0.5rem 1rem;
  -webkit-user-select: none;
  user-select: none;
}

.kicks, .moves { display: grid; grid-auto-flow: column; gap: 0.4rem; }
.kicks { grid-area: kicks; }
.moves { grid-area: moves; }

/* There's always room for two lines, so that the scene doesn't jump as the advice changes. */
.advice {
  grid-area: advice;
  display: grid;
  place-content: center;
  height: 2.3em;
  margin: 0;
  font: italic 1.15rem / 1.1 var(--font-heading);
  text-align: center;
}

.alarm { color: var(--alarm); font-weight: 700; }

button {
  width: 100%;
  min-height: 2.6rem;
  border: 1px solid var(--edge);
  background: #173833;
  color: var(--paper);
  touch-action: none;
  transition: none;
}

button.held { background: var(--brass); color: var(--ink); }

@media (pointer: coarse) {
  button { min-width: 2.75rem; min-height: min(4.5rem, var(--room, 4.5rem)); }
}

@media (max-width: 46rem), (max-height: 30rem) {
  button { flex-direction: column; gap: 0.1rem; padding: 0.2rem; font-size: 0.75rem; }
}

@media (max-width: 46rem) and (orientation: portrait) {
  footer {
    grid-template: "advice advice" "kicks moves" 7.2rem / 1fr 1.15fr;
    align-items: stretch;
    padding: 0 0.5rem 0.5rem;
  }

  .advice { font-size: 1rem; }
  .kicks { grid-auto-columns: 1fr; }
  .moves { grid-template: 1fr 1fr / 1fr 1fr; }
  .pad-grab { grid-row: span 2; }
  button { height: 100%; min-height: 0; }
}

/* On a phone that's on its side, the buttons go to the left and right of the scene. Each is no taller
   than its --room: the kicks stay below the cards, and the three moves share what's below the
   header. */
@media (max-height: 30rem) and (orientation: landscape) {
  footer { display: block; padding: 0; }
  .advice { height: 1.6em; font-size: 0.95rem; }
  .kicks, .moves { position: fixed; bottom: 1.8rem; grid-auto-columns: 1fr; }

  .kicks {
    --room: calc(var(--below-cards) * 1dvh - 1.7rem);
    left: 0.3rem;
    width: var(--kicks-width);
  }

  .moves {
    --room: calc((100dvh - 6rem) / 3);
    right: 0.3rem;
    width: var(--moves-width);
    grid-auto-flow: row;
  }
}
