.toolbar { display: flex; align-items: center; gap: 0.75rem; min-height: 2.4rem }
.edits { display: flex; margin-inline-start: auto }
#altimeter { color: var(--muted-foreground); font-size: 0.9rem; font-variant-numeric: tabular-nums; white-space: nowrap }

/* In a narrow window the buttons keep their icons, and their words are left to screen readers. */
@media (max-width: 1040px) {
  .edits span { position: absolute; width: 1px; height: 1px; overflow: hidden; clip-path: inset(50%) }
  .edits button { padding-inline: 0.6rem }
}
