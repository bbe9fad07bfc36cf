.summary { display: grid; grid-template-columns: minmax(6rem, 12rem) minmax(10rem, 1fr); gap: 1rem }

.preview {
  overflow: hidden;
  border-radius: var(--radius);
  box-shadow: 0 0 0 1px rgb(40 30 20 / .13);
}

.choices { display: grid; grid-template-columns: 1.4fr 1fr 1fr; align-items: end; gap: .75rem }
.choices input { width: 100% }

.patterns {
  display: grid;
  grid-template-columns: repeat(auto-fill, minmax(4.2rem, 1fr));
  gap: .55rem;
}

.patterns button {
  display: grid;
  gap: .3rem;
  background: none;
  font-size: .72rem;
  text-align: center;
}

.patterns span {
  aspect-ratio: 4 / 3;
  overflow: hidden;
  border-radius: 3px;
  box-shadow: 0 0 0 1px rgb(40 30 20 / .13);
}

.patterns [aria-pressed=true] { font-weight: 600 }
.patterns [aria-pressed=true] span { box-shadow: 0 0 0 2px white, 0 0 0 4px var(--ink) }
.hint { margin: 0 }
