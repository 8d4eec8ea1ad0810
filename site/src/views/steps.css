.steps { display: grid; gap: 1rem; margin: 0; padding: 1rem 0 0; border-top: 1px solid var(--rule); list-style: none; counter-reset: step }
.steps > li { position: relative; display: grid; gap: 0.3rem; margin: 0; padding-inline-start: 2.2rem; counter-increment: step }

.steps > li::before {
  content: counter(step);
  position: absolute;
  inset-inline-start: 0;
  display: grid;
  place-items: center;
  width: 1.6rem;
  height: 1.6rem;
  border: 1.5px solid var(--primary-text);
  border-radius: 50%;
  color: var(--primary-text);
  font-size: 0.85rem;
  font-weight: 700;
}

.steps > .done::before { content: "✓"; background: var(--primary); color: var(--primary-foreground) }

p { margin: 0; color: var(--muted-foreground); font-size: 0.9rem }

/* The hints differ in length, and the steps below shouldn't move when they change. */
#line-hint { min-height: 3lh }
#drop-news { min-height: 2lh }

.drops { display: flex; align-items: center; gap: 0.35rem; font-size: 0.9rem }
#drops-left { margin-inline-start: 0.25rem }

.drop {
  display: grid;
  place-items: center;
  width: 1.4rem;
  height: 1.4rem;
  border: 1.5px dashed var(--muted-foreground);
  border-radius: 50%;
  color: white;
  font-size: 0.8rem;
  font-weight: 700;
}

.drop:is(.west, .east) { border: 0 }
