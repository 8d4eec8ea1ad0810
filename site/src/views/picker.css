.picker { grid-area: picker; display: grid; align-content: start; gap: 0.5rem; padding-top: 0.9rem; border-top: 1px solid var(--rule) }
p { margin: -0.4rem 0 0; color: var(--muted-foreground); font-size: 0.85rem }
.segmented { display: grid; grid-template-columns: repeat(3, 1fr); width: 100% }
