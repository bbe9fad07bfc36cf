.code { --swatch: 2.1rem; display: flex; align-items: center; gap: .65rem }
.unfinished { margin: 0; color: var(--rust); font-size: .9em }

@media screen {
  hgroup { margin-bottom: 1rem }
}

@media print {
  .code { --swatch: 6.5mm }
  .schedule :global(tr), .unfinished { break-inside: avoid }
}
