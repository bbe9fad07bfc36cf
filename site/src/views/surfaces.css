.surfaces { --swatch: 2.9rem; border-left: 1px solid var(--border) }
ul { margin: 0 -.5rem; padding: 0; list-style: none; outline: 0 }

li {
  display: flex;
  align-items: center;
  gap: .7rem;
  margin: 0;
  padding: .4rem .5rem;
  border-radius: var(--radius);
}

li.lit { background: var(--desk) }
li > .icon { flex: none; margin-inline: -.45rem -.35rem; color: var(--soft-ink) }
.out b, .out .area { color: var(--soft-ink) }
.out .area { font-style: italic }

.landing {
  margin: .7rem 0 .5rem;
  padding: .6rem;
  border: 1px dashed #b8afa3;
  border-radius: var(--radius);
  color: var(--soft-ink);
  font-size: .78rem;
  text-align: center;
}

.landing.ready { border-color: var(--rust); color: var(--rust) }
.landing.lit { background: var(--rust); color: white }

.details {
  display: grid;
  flex: 1;
  grid-template-columns: minmax(0, 1fr) auto;
  gap: 0 .5rem;
  min-width: 0;
  font-size: .88rem;
  line-height: 1.3;
  text-align: left;
}

.details > * { overflow: hidden; text-overflow: ellipsis; white-space: nowrap }
.details b { font-weight: 600 }
.area, .share { text-align: right; font-variant-numeric: tabular-nums }
.finish, .share, .seat, .meets { color: var(--soft-ink); font-size: .78rem }
.finish { grid-column: 1 }
.areas, .seat, .meets { grid-column: 1 / -1 }
.areas { display: flex; flex-wrap: wrap; justify-content: space-between; column-gap: .5rem; font-size: .78rem }
