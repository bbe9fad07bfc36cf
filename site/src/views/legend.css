/* The lines flow around the board, in the sheet's three columns. print.css sets --gutter. */
.legend { line-height: 0; orphans: 1 }
.key { --swatch: 2.3em; display: contents; font-size: .82rem; line-height: 1.25; list-style: none }

.key li, .proportion-note {
  display: inline-flex;
  align-items: center;
  gap: .65em;
  width: calc(33.33% - var(--gutter));
  margin: 0 0 0 var(--gutter);
  padding: .42em 0;
  border-top: 1px solid var(--border);
  vertical-align: top;
  break-inside: avoid;
}

.key li:first-child { border-top-color: var(--ink) }
.key b { min-width: 1.9em }
.key small { display: block; color: var(--soft-ink); font-size: .84em; line-height: inherit }
.what { flex: 1; min-width: 0; overflow-wrap: anywhere }
.amount { text-align: right; white-space: nowrap; font-variant-numeric: tabular-nums }
.proportion-note { color: var(--soft-ink); font-size: .7rem; line-height: 1.35 }

@media screen and (width < 760px) {
  .key li, .proportion-note { width: calc(100% - var(--gutter)) }
}

@media print {
  .key { font-size: .74rem }

  /* With nothing after it, a line that's taller than a page would end on the next sheet's page. */
  .legend::after { content: ""; display: block }
}
