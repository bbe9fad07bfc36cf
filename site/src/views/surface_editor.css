fieldset { display: grid; gap: .4rem; min-width: 0; margin: 0; padding: 0; border: 0 }
legend small { margin-left: .4rem; color: var(--soft-ink); font-weight: 400 }

.size {
  display: grid;
  grid-template-columns: 5rem 1fr 1fr 3.5rem 6rem 1.8rem;
  align-items: center;
  gap: .4rem;
  font-size: .9rem;
}

.size input { width: 100%; min-width: 0 }
.heads { color: var(--soft-ink); font-size: .78rem }
.area { text-align: right; font-variant-numeric: tabular-nums }
.opening > span { color: var(--rust) }

.adders { display: flex; flex-wrap: wrap; align-items: center; gap: .4rem; margin-top: .25rem }
.adders span { margin-left: auto; color: var(--soft-ink); font-size: .85rem }

.sum {
  margin: 0;
  padding: .6rem .8rem;
  border-radius: var(--radius);
  background: var(--muted);
  text-align: right;
}

.seat { display: grid; grid-template-columns: repeat(2, minmax(0, 1fr)); gap: .4rem }
.seat select { width: 100%; min-width: 0 }
.meets { display: grid; gap: .35rem }

@media (width < 560px) {
  .size { grid-template-columns: 4.2rem 1fr 1fr 2.8rem 1.8rem; gap: .25rem; font-size: .8rem }
  .area { display: none }
  .adders { gap: .25rem }
  .adders button { padding-inline: .45rem }
}
