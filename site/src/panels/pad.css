footer {
  display: grid;
  grid-template: "kicks advice moves" / auto 1fr auto;
  align-items: center;
  gap: 0.4rem 1rem;
  padding: 0.5rem 1rem;
  -webkit-user-select: none;
  user-select: none;
}

.kicks, .moves { display: grid; grid-auto-flow: column; gap: 0.4rem; }
.kicks { grid-area: kicks; }
.moves { grid-area: moves; }

/* There's always room for two lines, so that the scene doesn't jump as the advice changes. */
.advice {
  grid-area: advice;
  display: grid;
  place-content: center;
  height: 2.3em;
  margin: 0;
  font: italic 1.15rem / 1.1 var(--font-heading);
  text-align: center;
}

.alarm { color: #ffb3a0; font-weight: 700; }

button {
  min-height: 2.6rem;
  border: 1px solid #2a5c53;
  background: #173833;
  color: var(--paper);
  touch-action: none;
  transition: none;
}

button.held { background: var(--brass); color: var(--ink); }

@media (pointer: coarse) {
  button { min-height: 4.5rem; }
}
