.materials { border-right: 1px solid var(--border) }

h3 {
  margin: 1rem 0 .45rem;
  color: var(--soft-ink);
  font-size: .7rem;
  font-weight: 600;
  letter-spacing: .09em;
  text-transform: uppercase;
}

.shelf {
  display: grid;
  grid-template-columns: repeat(auto-fill, minmax(4.5rem, 1fr));
  gap: .55rem .5rem;
  align-items: start;
}

.materials .block { cursor: grab; user-select: none }
.block { display: grid; gap: .2rem; min-width: 0; text-align: left }

.face {
  position: relative;
  aspect-ratio: 4 / 3;
  overflow: hidden;
  border-radius: 3px;
  box-shadow: 0 0 0 1px rgb(40 30 20 / .13);
  transition: box-shadow .15s;
}

.block:hover .face { box-shadow: 0 0 0 2px var(--ink) }

.face b {
  position: absolute;
  top: 3px;
  left: 3px;
  padding: 0 .3em;
  border-radius: 2px;
  background: rgb(255 255 255 / .92);
  font-size: .66rem;
  line-height: 1.45;
}

.name { font-size: .7rem; line-height: 1.2; overflow-wrap: anywhere }

.picker { width: min(52rem, 100vw - 1rem); max-width: none }
.picker header { display: flex; flex-wrap: wrap; align-items: center; gap: .4rem }
.picker h2 { flex: 1 1 14rem }
