.closing {
  display: grid;
  grid-template: minmax(0, 1fr) / minmax(0, 25rem) 16rem;
  align-items: center;
  gap: 1rem 1.75rem;
  width: fit-content;
  max-width: calc(100vw - 1rem);
  max-height: calc(100dvh - 1rem);
  padding: 1.25rem 1.5rem;
}

/* A long receipt starts at its end, where the total is. */
.roll {
  display: flex;
  flex-direction: column-reverse;
  max-height: calc(100dvh - 4rem);
  overflow-y: auto;
  outline: none;
}

.next { --gap: 0.6rem; margin: 0; padding: 0; border: 0; }
h2 { color: var(--brass); font: italic 700 2rem / 1.1 var(--font-heading); }
button { width: 100%; }

@media (max-width: 38rem) {
  .closing { grid-template: minmax(0, 1fr) auto / minmax(0, 25rem); padding: 1rem; }
  .roll { max-height: calc(100dvh - 19rem); }
  h2 { font-size: 1.5rem; }
}
