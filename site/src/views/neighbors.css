.neighbors { --swatch: 1.3em; color: var(--soft-ink); font-size: .85em }
p { display: flex; gap: .5em; margin: 0 }
p :global(svg) { flex: none; margin-top: .15em }
.has-apart { color: var(--rust) }

ul {
  display: flex;
  flex-wrap: wrap;
  gap: .4em 1.4em;
  margin: .5em 0 0;
  padding: 0;
  list-style: none;
}

li { display: flex; align-items: center; gap: .5em; margin: 0; color: var(--ink); break-inside: avoid }
.two { display: flex }
