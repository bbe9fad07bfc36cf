.design { display: grid; grid-template-columns: 17.5rem minmax(0, 1fr) 21rem; height: 100% }
.design > :global(*) { min-height: 0; overflow-y: auto }

@media print {
  .design { display: block }
}
