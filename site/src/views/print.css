header { display: flex; align-items: baseline; justify-content: space-between; gap: 1rem }
hgroup { display: flex; flex-wrap: wrap; align-items: baseline; gap: 0 .8rem }

.spread {
  display: grid;
  grid-template-columns: minmax(0, 2.1fr) minmax(0, 1fr);
  align-items: start;
  gap: 1.6rem;
}

.board { display: grid; gap: .8rem }

.key {
  --swatch: 2.3em;
  margin: 0;
  padding: 0;
  border-top: 1px solid var(--ink);
  font-size: .82rem;
  line-height: 1.25;
  list-style: none;
}

.key li {
  display: flex;
  align-items: center;
  gap: .65em;
  margin: 0;
  padding: .42em 0;
  border-bottom: 1px solid var(--border);
  break-inside: avoid;
}

.key b { min-width: 1.9em }
.key small { display: block; color: var(--soft-ink); font-size: .84em; line-height: inherit }
.what { flex: 1; min-width: 0; overflow-wrap: anywhere }
.amount { text-align: right; white-space: nowrap; font-variant-numeric: tabular-nums }
.basis { margin: .6rem 0 0; color: var(--soft-ink); font-size: .7rem; line-height: 1.35 }

@media screen {
  .spread { margin-top: 1rem }
}

@media screen and (width < 760px) {
  .spread { grid-template-columns: minmax(0, 1fr) }
}

@media print {
  .room-sheet { break-after: page }
  .key { font-size: .74rem }
}
