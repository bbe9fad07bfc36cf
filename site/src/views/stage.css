.stage {
  display: grid;
  grid-template-columns: minmax(0, 1fr);
  align-content: start;
  justify-items: center;
  gap: .75rem;
  padding: .9rem 1.5rem 1.5rem;
}

/* The width is limited by the window's height, so that a board and its callouts fit on one screen. */
.stage > :global(*) { width: 100%; max-width: max(42rem, (100dvh - 17.5rem) * 1.22 + 3rem) }

.paper { display: grid; gap: .9rem }
header { display: flex; flex-wrap: wrap; align-items: center; gap: .25rem }
hgroup { flex: 1; min-width: 12rem }

.target {
  position: absolute;
  inset: 0;
  min-height: 0;
  border-radius: 0;
  background: none;
  transition: box-shadow .15s;
}

.target.lit { box-shadow: inset 0 0 0 2px var(--ink), inset 0 0 0 4px white }

@media (width < 700px) {
  .stage { padding: .75rem }
  hgroup { flex-basis: 100% }
}

/* The board starts its page, since controls could be left alone on one that names no room. */
@media print {
  .stage { padding-block: 0 }
  .stage > :global(.schemes), header button { display: none }
}
