#debrief { display: grid; gap: 0.35rem; font-size: 0.9rem }
h3 { margin: 0; font: 700 1.05rem / 1.4rem var(--font-heading) }
p, li { margin: 0 }
ol { display: grid; gap: 0.25rem; margin: 0; padding: 0; list-style: none }
small { display: block; color: var(--muted-foreground) }

button { justify-content: start; width: 100%; height: auto; min-height: 2rem; padding: 0.25rem 0.5rem; font-weight: 400; text-align: start; white-space: normal }
#debrief button[aria-pressed="true"] { background: light-dark(#fbe3ee, #4a1830); box-shadow: inset 0 0 0 2px #d9558f; color: var(--foreground) }

.lesson { display: grid; gap: 0.3rem; margin-block: 0.75rem; padding-inline-start: 0.7rem; border-inline-start: 3px solid #d9558f; font-size: 0.9rem; line-height: 1.35 }

.letter {
  display: inline-grid;
  flex: none;
  place-items: center;
  width: 1.3rem;
  height: 1.3rem;
  border-radius: 50%;
  background: var(--patch);
  color: white;
  font-size: 0.8rem;
  font-weight: 700;
}
#explanation { scroll-margin-block: 0.5rem }
