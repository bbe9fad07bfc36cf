.tab-bar { display: flex; align-items: center; gap: .5rem; min-width: 0 }
.tab-bar :global([role=tablist]) { flex-wrap: wrap; row-gap: 0; min-width: 0 }
.tab-bar :global([role=tab]) { max-width: 100%; white-space: normal; overflow-wrap: anywhere }

.crowded :global([role=tablist]) { flex-wrap: nowrap }
.crowded :global([role=tab]) { max-width: 90% }

/* Instead of going out of sight, it stops at either end of the row. The others fade out under it,
   into the color that `--behind-tabs` gives. */
.crowded :global([role=tab][aria-selected=true]) { position: sticky; inset-inline: 0; z-index: 1 }

.crowded :global([role=tab][aria-selected=true])::before {
  content: "";
  position: absolute;
  inset: 0;
  border-radius: inherit;
  box-shadow: 0 0 6px 11px var(--behind-tabs);
}
