.scorecard { display: grid; gap: 0.7rem }
.score { display: flex; justify-content: space-between; margin: 0 }

.score dt {
  color: var(--muted-foreground);
  font-size: 0.72rem;
  letter-spacing: 0.08em;
  text-transform: uppercase;
}

.score dd { margin: 0; font: 700 1.5rem / 1.2 var(--font-heading) }

.loans { display: flex; gap: 1rem; margin: 0; padding: 0; list-style: none }
.loans li { display: flex; align-items: center; gap: 0.35rem; margin: 0; white-space: nowrap }
.dot {
  display: grid;
  place-items: center;
  width: 1.35rem;
  height: 1.35rem;
  border: 2px solid var(--ball);
  border-radius: 50%;
  background: var(--ball);
  color: var(--on-ball);
  font-size: 0.7rem;
  font-weight: 700;
}
.spent .dot { background: none; color: inherit }
.spent .standing { color: var(--muted-foreground) }

.verdict {
  display: grid;
  align-content: center;
  gap: 0.4em;
  padding: 0.75rem 0.9rem;
  border-radius: 8px;
  background: var(--paper);
  font-size: clamp(0.9rem, 2dvh, 1.15rem);
}

.verdict h2 { margin: 0; font-size: 1.45em }
.verdict p { margin: 0 }
.good { background: light-dark(#e6f1dc, #253a27) }
.bad { background: light-dark(#f9e3da, #452a25) }

.forecast {
  display: grid;
  align-content: start;
  gap: 0.3rem;
  min-height: 5.9rem;
  padding: 0.5rem 0.7rem;
  border: 1px solid var(--practice);
  border-radius: 8px;
  background: var(--panel);
}

.forecast h3 { margin: 0; color: light-dark(#a8341c, #f3a28f); font-size: 1.2rem }
.forecast.alive h3 { color: var(--primary-text) }

.contacts { display: flex; flex-wrap: wrap; gap: 0.25rem; margin: 0; padding: 0; list-style: none }
.contacts li {
  display: flex;
  align-items: center;
  gap: 0.2rem;
  margin: 0;
  padding: 0.05rem 0.5rem;
  border: 1px solid var(--rule);
  border-radius: 1rem;
  background: var(--panel);
  font-size: 0.8rem;
}

.contacts .counts {
  border-color: var(--primary-text);
  color: var(--primary-text);
  font-weight: 600;
}
