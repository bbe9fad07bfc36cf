.client-copy { flex: none; margin: 0 0 0 auto }

header { display: flex; align-items: baseline; justify-content: space-between; gap: 1rem }
hgroup { display: flex; flex-wrap: wrap; align-items: baseline; gap: 0 .8rem }

/* The sheet has three columns, each with a gutter on its left. The board floats in the first two, so
   the key's lines go down the third, and then across all three under the board. */
.spread { --gutter: 1.6rem; display: flow-root; margin-left: calc(-1 * var(--gutter)) }

.board {
  display: grid;
  grid-template-columns: minmax(0, 1fr);
  gap: .8rem;
  float: left;
  width: calc(66.66% - var(--gutter));
  margin: 0 0 .5rem var(--gutter);
}

.legend { line-height: 0; orphans: 1; widows: 1 }
.key { --swatch: 2.3em; display: contents; font-size: .82rem; line-height: 1.25; list-style: none }

.key li, .basis {
  display: inline-flex;
  align-items: center;
  gap: .65em;
  width: calc(33.33% - var(--gutter));
  margin: 0 0 0 var(--gutter);
  padding: .42em 0;
  border-top: 1px solid var(--border);
  vertical-align: top;
  break-inside: avoid;
}

.key li:first-child { border-top-color: var(--ink) }
.key b { min-width: 1.9em }
.key small { display: block; color: var(--soft-ink); font-size: .84em; line-height: inherit }
.what { flex: 1; min-width: 0; overflow-wrap: anywhere }
.amount { text-align: right; white-space: nowrap; font-variant-numeric: tabular-nums }
.basis { color: var(--soft-ink); font-size: .7rem; line-height: 1.35 }

@media screen {
  .spread { margin-top: 1rem }
}

@media screen and (width < 760px) {
  .desk-bar { flex-wrap: wrap }
  .board, .key li, .basis { width: calc(100% - var(--gutter)) }
  .board { float: none; margin-bottom: 1.6rem }
}

@media print {
  .room-sheet { break-after: page }
  .key { font-size: .74rem }

  /* The last row may hold only the note, so it takes the row before with it if it runs on. */
  .legend:has(> .basis:last-child) { widows: 2 }

  /* With nothing after it, a line that's taller than a page would end on the next sheet's page. */
  .legend::after { content: ""; display: block }
}
