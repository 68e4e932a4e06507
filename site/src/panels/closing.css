.closing {
  display: grid;
  grid-template: minmax(0, 1fr) / minmax(0, 25rem) min(16rem, 35vw);
  align-items: center;
  gap: 1rem 1.75rem;
  width: fit-content;
  max-width: calc(100vw - 1rem);
  max-height: calc(100dvh - 1rem);
  padding: 1.25rem 1.5rem;
}

/* A long receipt starts at its end, where the total is. */
.roll {
  container-type: inline-size;
  display: flex;
  flex-direction: column-reverse;
  max-height: calc(100dvh - 4rem);
  overflow-y: auto;
  outline: none;
}

.next { --gap: 0.6rem; margin: 0; padding: 0; border: 0; }
h2 { color: var(--brass); font: italic 700 2rem / 1.1 var(--font-heading); }
button { width: 100%; }
.unsaved, .copied { margin: 0; font-size: 0.85rem; line-height: 1.2; }
.unsaved { color: var(--alarm); font-weight: 700; }
.copied { color: var(--ghost); text-align: center; }
.copied:not(:empty) { margin-top: 0.3rem; }

/* The buttons go under the receipt. If there's no room for both, it's they that are scrolled to. */
@media (max-width: 32rem), (max-width: 38rem) and (min-height: 30rem) {
  .closing {
    grid-template: minmax(min(16rem, 100dvh - 4rem), 1fr) max-content / minmax(0, 25rem);
    padding: 1rem;
  }

  .roll { max-height: 100%; }
  h2 { font-size: 1.5rem; }
}

/* This leaves room for both notices on a small phone. */
@media (max-height: 22rem), (max-width: 38rem) and (max-height: 38rem) {
  .next { --gap: 0.25rem; }
  h2 { font-size: 1.5rem; }
  .verdict { font-size: 0.85rem; line-height: 1.2; }
}
