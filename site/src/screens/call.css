.plan { display: grid; grid-template-columns: 19rem minmax(0, 1fr); gap: 2rem 3rem; align-items: start; }
.others { margin-top: 1.5rem; }

.crew { counter-reset: place; }
.crew small { white-space: normal; }

.crew li::before {
  counter-increment: place;
  content: counter(place);
  display: grid;
  place-items: center;
  flex: none;
  width: 2rem;
  height: 2rem;
  border-radius: 50%;
  background: var(--selected);
  color: var(--primary-text);
  font-family: var(--font-heading);
  font-weight: 700;
}

@media (width < 52rem) {
  .plan { grid-template-columns: minmax(0, 1fr); }
}

@media (width < 36rem) {
  .crew li { display: grid; grid-template-columns: auto minmax(0, 1fr) auto; gap: 0 0.75rem; }
  .crew li::before { grid-row: span 2; }
  .crew li > button { grid-area: 1 / 3 / span 2; }
}
