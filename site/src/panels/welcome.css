.welcome {
  display: grid;
  grid-template-columns: 1fr 18rem;
  align-items: center;
  gap: 1rem 2rem;
  width: 100%;
  max-width: 78rem;
  margin: 0 auto;
  padding: 0.9rem 1rem 1.1rem;
}

h2 { margin: 0 0 0.6rem; font: 700 1.35rem / 1.2 var(--font-heading); }

ol { display: grid; grid-template-columns: repeat(4, 1fr); gap: 0.5rem; margin: 0; padding: 0; }

li {
  margin: 0;
  padding: 0.55rem 0.7rem;
  border: 1px solid var(--edge);
  border-radius: 0.5rem;
  color: #c3d8d1;
  font-size: 0.85rem;
  line-height: 1.35;
  list-style: none;
  transition: background 0.2s, border-color 0.2s;
}

.parties {
  grid-column: 1 / -1;
  display: flex;
  align-items: baseline;
  gap: 0.7rem;
  padding-block: 0.3rem;
}

.parties h3 { margin: 0; }
li.now { border-color: var(--brass); background: #1f4a44; }

h3 {
  display: flex;
  align-items: center;
  gap: 0.35rem;
  margin: 0 0 0.2rem;
  color: var(--brass);
  font: 700 1.1rem var(--font-heading);
}

h3 :global(kbd kbd) { background: var(--paper); color: var(--ink); font-weight: 700; }

form { display: grid; gap: 0.6rem; margin: 0; max-width: none; }
.choice { display: flex; align-items: end; gap: 0.25rem; }
label { flex: 1; min-width: 0; }
.note { min-height: 2.1rem; }
.note p { margin: 0; font-size: 0.8rem; line-height: 1.3; text-align: center; }
.rival { color: var(--ghost); }
.unsaved { color: var(--alarm); }
.primary { width: 100%; min-height: 3rem; font: 700 1.3rem var(--font-heading); }

@media (max-width: 62rem) {
  ol { grid-template-columns: 1fr 1fr; }
}

@media (max-width: 42rem) {
  .welcome { grid-template-columns: minmax(0, 1fr); }
  h2 { font-size: 1.1rem; }
  form { order: -1; }
}
