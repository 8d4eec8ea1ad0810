.share { grid-column: 1 / -1 }

.by-hand { display: grid; gap: 0.75rem }
p { margin: 0 }
textarea { width: 100%; height: 7rem; field-sizing: fixed; word-break: break-all }
