div { display: contents }

/* Only a table's head is repeated, and in Chromium only if it takes at most a quarter of the page. */
@media print {
  .run { display: table; width: 100%; table-layout: fixed }
  .head { display: table-header-group; break-inside: avoid }
  .head > div { display: table-cell; padding-bottom: 1rem; overflow-wrap: anywhere }
  .rest { display: block }
  .rest > :global(* + *) { margin-top: .8rem }

  /* This keeps it under that. Any name that a form allows is whole, but a file can have a longer one. */
  .head :global(:is(h2, p)) {
    display: -webkit-box;
    -webkit-box-orient: vertical;
    -webkit-line-clamp: 3;
    overflow: clip;
  }
}
