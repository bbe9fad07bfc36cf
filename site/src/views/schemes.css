.schemes { --behind-tabs: var(--desk); display: flex; flex-wrap: wrap; align-items: center; gap: .25rem }
.choice { flex: none; margin-left: auto }

.chosen {
  display: flex;
  align-items: center;
  gap: .3rem;
  color: var(--soft-ink);
  font-size: .85rem;
}
