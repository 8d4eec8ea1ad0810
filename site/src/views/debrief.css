#debrief { display: grid; gap: 0.35rem; font-size: 0.9rem }
h3 { margin: 0; font: 700 1.05rem / 1.4rem var(--font-heading) }
p, li { margin: 0 }
ol { display: grid; gap: 0.25rem; margin: 0; padding: 0; list-style: none }
small { display: block; color: var(--muted-foreground) }

.letter {
  display: inline-grid;
  flex: none;
  place-items: center;
  width: 1.3rem;
  height: 1.3rem;
  border-radius: 50%;
  background: var(--patch);
  color: white;
  font-size: 0.8rem;
  font-weight: 700;
}
