.legend { display: flex; align-items: start; justify-content: space-between; gap: 1rem; color: var(--muted-foreground); font-size: 0.8rem }
ul { display: flex; flex-wrap: wrap; gap: 0 1rem; margin: 0; padding: 0; list-style: none }
li { display: flex; align-items: center; gap: 0.4rem; margin: 0 }

.key { width: 1.3rem; border-radius: 2px }
.contour { height: 1px; background: #a5805c }
.bold { height: 2.5px }
.lake { height: 0.7rem; border: 1px solid #346682; border-radius: 0.4rem; background: #96c6dc }
.divide { height: 5px; border: 1px solid #3a2a00; background: #ffd83d }
.line { height: 4px; border: 1px solid white; background: var(--ink) }
.mistake { height: 0.7rem; background: #d9558f }

.scale { flex: none; border: 1.5px solid; border-top: 0; line-height: 1.3; text-align: center; white-space: nowrap }
