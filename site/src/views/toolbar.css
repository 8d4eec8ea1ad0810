.toolbar { display: flex; align-items: center; gap: 0.75rem; min-height: 2.4rem }
.edits { display: flex; margin-inline-start: auto }
