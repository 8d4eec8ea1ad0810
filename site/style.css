@import "stet/look";

@palette { color: #24504f; gray: warm }

:root {
  --font-heading: "Iowan Old Style", "Palatino Linotype", Palatino, Georgia, "Liberation Serif", serif;
  --radius: 8px;
  --paper: light-dark(#f5f0e4, #171b1d);
  --rule: light-dark(#d9d0bb, #343b3e);
  --ink: #1b1f2a;
  --patch: #8c0a48;
  --west-text: light-dark(#0f5bc4, #7db8ff);
  --east-text: light-dark(#a94500, #ffab66);
}

html, body { background: var(--paper) }

/* An explanation can make the page scroll, and a scroll bar that came only then would move the map. */
html:has(#debrief) { overflow-y: scroll }

/* The map is as large as the window's height allows, with the panel beside it. */
main {
  display: grid;
  grid-template:
    "title table" auto
    "panel table" 1fr
    "picker table" auto
    / 19.5rem minmax(0, max(34rem, (100dvh - 7.25rem) * 4 / 3));
  justify-content: center;
  gap: 1rem 1.75rem;
  min-height: 100dvh;
  padding: 1rem 1.5rem;
}

main > header { grid-area: title }
main > header p { margin: 0.4rem 0 0; color: var(--muted-foreground) }
.table { grid-area: table; display: flex; flex-direction: column; gap: 0.6rem }
.panel { grid-area: panel }

/* The debrief makes the panel taller than the window, so the map stays in sight as it scrolls. */
main:has(#debrief) .table { position: sticky; top: 1rem; align-self: start }

h1 { margin: 0; font-size: 2.6rem; font-weight: 700; line-height: 1; letter-spacing: -0.02em }
h1 small { display: block; font-size: 1.25rem; font-style: italic; font-weight: 400; letter-spacing: 0 }
h2 { margin: 0; font: 700 1.25rem / 1.6rem var(--font-heading) }

:is(.panel, .picker) button:not(.primary, .segmented > *) { background: var(--card); box-shadow: inset 0 0 0 1px var(--rule) }
.actions { display: grid; grid-template-columns: 1fr 1fr; gap: 0.5rem }
.segmented { background: light-dark(#e7dfcc, #262c2f) }

/* See src/state/held_toast.stet. */
.toast button:empty { display: none }

@media (max-width: 860px) {
  main {
    grid-template: "title" auto "table" auto "panel" auto "picker" 1fr / minmax(0, 1fr);
    padding: 0.75rem;
  }

  /* A map that was taller than the window would leave nowhere to scroll by. */
  .table { justify-self: center; width: min(100%, max(24rem, (100dvh - 4rem) * 4 / 3)) }

  h1 { font-size: 1.7rem }
  h1 small { display: inline }
}

/* In one column, the explanation comes straight after the map, so that both can be in sight. */
@media (max-width: 860px) and (orientation: portrait) {
  main:has(#debrief) .table { position: static }

  main:has(.lesson) {
    grid-template: "title" auto "table" auto "why" auto "panel" auto "picker" 1fr / minmax(0, 1fr);
  }

  main:has(.lesson) .panel { display: contents }
  .panel > .outcome { grid-area: panel }
  #explanation { grid-area: why }
}

/* On its side, a phone has no room under the map, so the debrief goes beside it. */
@media (max-width: 860px) and (orientation: landscape) {
  main:has(#debrief) {
    grid-template: "title table" auto "panel table" 1fr "picker table" auto / minmax(0, 4fr) minmax(0, 5fr);
    column-gap: 1rem;
  }
}

/* The debrief's table has to fit the window, or the page's end would push the map out of its place.
   In a window that's both taller and wider than these, it does so already. */
@media (orientation: landscape) and ((max-width: 860px) or (max-height: 32.75rem)) {
  main:has(#debrief) { padding-block: 0.75rem }
  main:has(#debrief) .table { top: 0.75rem; gap: 0.3rem; width: 100%; margin-bottom: -0.75rem }
  main:has(#debrief) :is(.frame, .legend) { align-self: center; width: min(100%, (100dvh - 6rem) * 4 / 3) }

  /* Under a small map, the legend takes two lines. */
  main:has(#debrief) .legend { line-height: 1.1 }
}
