.room-tools { display: flex; flex: none; gap: .25rem; padding-block: .25rem }
.three { display: grid; grid-template-columns: repeat(3, minmax(0, 1fr)); gap: .75rem }
.hint { margin: 0 }
