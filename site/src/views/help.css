.help { display: grid; gap: 0.75rem }
ul { display: grid; gap: 0.5rem; margin: 0; padding-inline-start: 1.1rem }
li, p { margin: 0 }
h2 { outline: none }
