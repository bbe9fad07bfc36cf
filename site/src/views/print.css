.client-copy { flex: none; margin: 0 0 0 auto }

header { display: flex; align-items: baseline; justify-content: space-between; gap: 1rem }
hgroup { display: flex; flex-wrap: wrap; align-items: baseline; gap: 0 .8rem }

/* The sheet has three columns, each with a gutter on its left. The board floats in the first two, so
   the key's lines go down the third, and then across all three under the board. */
.spread { --gutter: 1.6rem; display: flow-root; margin-left: calc(-1 * var(--gutter)) }

.board {
  display: grid;
  grid-template-columns: minmax(0, 1fr);
  gap: .8rem;
  float: left;
  width: calc(66.66% - var(--gutter));
  margin: 0 0 .5rem var(--gutter);
}

@media screen {
  .spread { margin-top: 1rem }
}

@media screen and (width < 760px) {
  .desk-bar { flex-wrap: wrap }
  .board { float: none; width: calc(100% - var(--gutter)); margin-bottom: 1.6rem }
}

@media print {
  .room-sheet { break-after: page }
}
