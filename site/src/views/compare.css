.compare {
  display: grid;
  align-content: start;
  gap: 1.25rem;
  height: 100%;
  padding: 1.25rem;
  overflow-y: auto;
}

.compare > * { min-width: 0 }

.boards {
  display: grid;
  grid-template-columns: repeat(auto-fit, minmax(min(24rem, 100%), 1fr));
  gap: 1.25rem;
}

.paper { display: flex; flex-direction: column; gap: .8rem; padding: 1.1rem }
.paper h2 { min-width: 0; font-size: 1.3rem }
header { display: flex; align-items: center; gap: .4rem; min-height: 2rem }
footer { display: grid; gap: .4rem; margin-top: auto }

.tone {
  --swatch: 2.2em;
  display: flex;
  align-items: center;
  gap: .5em;
  margin: 0;
  color: var(--soft-ink);
  font-size: .85em;
}

.finish {
  --swatch: 1.5rem;
  display: flex;
  align-items: center;
  gap: .55rem;
  color: var(--soft-ink);
}

.left-out { margin: 0; color: var(--soft-ink); font-size: .85em }
.differs { color: var(--ink); font-weight: 600 }
.whose { flex-basis: 100%; margin: 0; color: var(--soft-ink); font-size: .85rem }

@media print {
  .compare { height: auto; padding-block: 0; overflow: visible }
  header { flex-wrap: wrap; row-gap: 0 }
  header :global(button) { display: none }
}
