fieldset { display: contents }
.alert { display: grid; justify-items: start; gap: .5rem; margin-bottom: 1rem }
.alert p { margin: 0 }
