main {
  display: grid;
  grid-template: auto minmax(0, 1fr) auto / minmax(0, 1fr);
  height: 100dvh;
  background: var(--night);
  color: var(--paper);
  outline: none;
}

/* In a small window the welcome scrolls, where the game never does. */
.welcoming {
  grid-template-rows: auto minmax(15rem, 1fr) auto;
  height: auto;
  min-height: 100dvh;
}

header {
  display: grid;
  grid-template-columns: 1fr auto 1fr;
  align-items: center;
  gap: 0.25rem 1rem;
  padding: 0.5rem 1rem;
}

h1 { margin: 0; color: var(--brass); font: italic 700 1.4rem / 1.1 var(--font-heading); }

@media (orientation: portrait) {
  .welcoming { grid-template-rows: auto minmax(25rem, 1fr) auto; }
}

@media (max-width: 46rem), (max-height: 30rem) {
  header { gap: 0.5rem; padding: 0.25rem 0.5rem; }
  h1 { font-size: 0.8rem; }
}
