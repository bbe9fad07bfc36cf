.design { display: grid; grid-template-columns: 17.5rem minmax(0, 1fr) 21rem }

/* On a wide screen the three parts scroll separately, so the shelf is always beside the board. */
@media screen and (width >= 1000px) {
  .design { height: 100% }
  .design > :global(*) { min-height: 0; overflow-y: auto }
}

@media (1000px <= width < 1250px) {
  .design { grid-template-columns: 13rem minmax(0, 1fr) 17rem }
}

@media (width < 1000px) {
  .design { grid-template-columns: repeat(auto-fit, minmax(min(20rem, 100%), 1fr)) }
  .design > :global(.stage) { grid-column: 1 / -1 }
  .design > :global(.materials) { order: 1 }
}

@media print {
  .design { display: block }
}
