.outcome { display: grid; gap: 0.75rem; padding-top: 1rem; border-top: 1px solid var(--rule) }
p { margin: 0; font-size: 0.9rem }

#score { outline: none }
.score { color: var(--primary-text); font: 700 3.4rem / 1.05 var(--font-heading); font-variant-numeric: lining-nums }

dl { display: grid; gap: 0; margin: 0; font-size: 0.9rem }
dl > div { display: flex; justify-content: space-between; align-items: baseline; gap: 1rem; padding: 0.25rem 0; border-top: 1px dotted var(--rule) }
dt { color: var(--muted-foreground); font-weight: 400 }
dd { margin: 0; font-weight: 700; font-variant-numeric: tabular-nums }
#followed { min-height: 2lh }
