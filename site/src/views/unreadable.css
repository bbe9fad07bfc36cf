.unreadable { display: block; flex: none; margin: 0; border-radius: 0 }
p { margin: 0 }

/* However many there are, they leave room for the work. */
ul { max-height: 7.5rem; margin: 0; padding: 0; overflow-y: auto; list-style: none }
li { display: flex; align-items: center; gap: .5rem; margin: 0; padding: .25rem .25rem .25rem 0 }
button { flex: none }
.preview { min-width: 0; overflow: hidden; text-overflow: ellipsis; white-space: nowrap }

@media print {
  .unreadable { display: none }
}
