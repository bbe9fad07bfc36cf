.figure {
  position: relative;
  container-type: inline-size;
  color: var(--ink);
  break-inside: avoid;
  print-color-adjust: exact;
}

.tile, .label, .callout, .lines { position: absolute }

.tile, .label { transition: left .45s, top .45s, width .45s, height .45s }

/* Tiles have no gaps or borders, since those would take more from a small one than a large one. */
.tile, .enlarged { outline: .5px solid rgb(40 30 20 / .22); outline-offset: -.5px }

.lines { inset: 0; width: 100%; overflow: visible; pointer-events: none; fill: none; stroke-linejoin: round }
.halo { stroke: white; stroke-opacity: .7; stroke-width: 4 }
.leader { stroke: var(--ink); stroke-width: 1.3 }
.pin { fill: white; stroke: var(--ink); stroke-width: 1.8 }
.stitch-halo { stroke: white; stroke-width: 13; stroke-linecap: round }
.stitch { stroke: var(--ink); stroke-width: 7; stroke-linecap: round }
.missed { stroke: var(--rust); stroke-width: 3; stroke-dasharray: 9 7 }

.label { pointer-events: none; font-size: max(9px, 1.45cqw) }

.tag {
  position: absolute;
  top: .6em;
  left: .6em;
  display: flex;
  flex-wrap: wrap;
  column-gap: .5em;
  max-width: calc(100% - 1.2em);
  padding: .25em .55em;
  border-radius: 2px;
  background: rgb(255 255 255 / .92);
  line-height: 1.3;
}

.name { min-width: 0; overflow: hidden; text-overflow: ellipsis; white-space: nowrap }
.share { color: var(--soft-ink); font-variant-numeric: tabular-nums }

.short .name, .tiny .name, .tiny .share { display: none }
.tag.tiny { top: 50%; left: 50%; translate: -50% -50%; max-width: none; padding: .1em .3em }

.callout { display: flex; gap: .9cqw; font-size: max(9px, 1.4cqw); line-height: 1.3 }
.enlarged { position: relative; flex: none }
.callout p { display: grid; align-content: start; min-width: 0; margin: 0; line-height: inherit }
.callout em { margin-top: .25em; color: var(--rust); font-style: normal; font-weight: 600 }

/* A smaller board drops some words, but always keeps its codes and says what's enlarged. */
@container (width < 630px) {
  .callout .share { display: none }
}

@container (width < 520px) {
  .callout { font-size: max(7px, 2cqw); line-height: 1.15 }
  .name, .short .share { display: none }
  .full.bare .name { display: block }
  .tag { top: .3em; left: .3em; padding: .1em .3em }
}

@container (width < 295px) {
  .callout { gap: .3cqw; letter-spacing: -.02em }
}

/* A page break would part callouts from their labels, so a tall figure narrows until it fits under
   the sheet's heading. */
@media print {
  .figure { max-height: calc(100vh - 8rem) }
}

@media (prefers-reduced-motion: reduce) {
  .tile, .label { transition: none }
}
